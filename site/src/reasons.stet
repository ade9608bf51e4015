// Explains why a recipe can't be made, or can't be made to suit a guest.
import ./allergens { Allergen }
import ./needs { Needs }
import ./recipe { Id, Recipe, Rule }
import ./terms { Terms, can_make, is_makeable, open_parts, waits_for_draft }
import ./wording { allergen_list, listed }

// Gives a sentence for each thing that's in the way, with the first place that it's in, and none if
// the recipe can be made.
pub fn why_not(recipe: Recipe, terms: Terms) -> List<Text> {
  claim result.is_empty() == is_makeable(recipe, terms)

  reasons(recipe, terms, in_full: false)
}

// This is for a guest with needs. Where those leave a choice short, it goes on down to what's wrong
// with each option. A trouble is said once, with all the sauces and dishes that it's in.
pub fn why_unsuitable(recipe: Recipe, terms: Terms) -> List<Text> {
  claim result.is_empty() == is_makeable(recipe, terms)

  reasons(recipe, terms, in_full: can_make(recipe, terms.for_anyone()))
}

// A set, a dish or a sauce. A dish may have the same name as a sauce.
data Place { id: Id, name: Text }

fn Place.of(recipe: Recipe) -> Place { Place { id: recipe.id, name: recipe.name } }

// One spot where a trouble turns up. `inside` has what holds it, from the innermost outward.
data Spot { inside: List<Place> = [], is_fixed_part: Bool = false }

fn reasons(recipe: Recipe, terms: Terms, in_full: Bool) -> List<Text> {
  claim result.is_empty() == is_makeable(recipe, terms)

  var troubles = Map<Text, List<Spot>>()
  add_troubles(recipe, terms, Spot {}, in_full, edit troubles)
  troubles.map((trouble, spots) => {
    places = places_with_itself(spots, Place.of(recipe), in_full)
      else plain_places(spots, Place.of(recipe), in_full)
    if places.is_empty() { "{trouble}." } else { "{trouble} (in {places})." }
  })
}

fn add_troubles(
  recipe: Recipe,
  terms: Terms,
  spot: Spot,
  in_full: Bool,
  edit troubles: Map<Text, List<Spot>>,
) {
  claim troubles.is_empty() == ((old troubles).is_empty() and is_makeable(recipe, terms))

  if can_make(recipe, terms) { return }
  if own_trouble(recipe, terms) is some(trouble) {
    troubles.get_or_insert(trouble, []).push(spot)
    if not terms.allows(recipe) { return }
    if not in_full {
      for draft in awaited_drafts(recipe) { troubles.get_or_insert(draft, []).push(spot) }
      return
    }
  }

  var inner = Spot { inside: spot.inside }
  if not recipe.is_choice() { inner.inside.insert(0, Place.of(recipe)) }
  spec had_none = troubles.is_empty()
  for at, part in recipe.parts {
    invariant troubles.is_empty()
      == (had_none and recipe.parts[..at].all(it => is_makeable(it, terms)))

    // A guest isn't told of an option that's a draft.
    if recipe.is_choice() and waits_for_draft(part) { continue }
    inner.is_fixed_part = not recipe.is_choice() and not part.is_choice()
    add_troubles(part, terms, inner, in_full, edit troubles)
  }
}

// Gives words such as "Nam jim and Grilled squid itself", so that nobody takes it to be enough to
// leave out the sauce. It's none unless something has the trouble as a fixed part, and deeper too.
fn places_with_itself(spots: [Spot], outermost: Place, in_full: Bool) -> Text? {
  has_it = Set.of(spots.filter(it => it.is_fixed_part).map(it => it.inside[0]))
  has_it_deeper = Set.of(spots.filter(it => it.inside.size > 1).flat_map(it => it.inside[1..]))

  // Such a place is listed after one that's inside it, whichever line comes first in its recipe.
  deepest = spots.filter(it => not (it.is_fixed_part and has_it_deeper.has(it.inside[0])))
  named = Set.of(deepest[..if in_full { deepest.size } else { 1 }].flat_map(it => it.inside))
  var itself = Set<Place>()
  for spot in deepest {
    first_named = spot.inside.find_where(place => named.has(place)) else continue
    for place in spot.inside[first_named + 1..] {
      if has_it.has(place) { itself.add(place) }
    }
  }

  if itself.is_empty() { return none }

  var words = Set<Text>()
  for place in deepest.flat_map(it => it.inside).filter(it => it != outermost) {
    if itself.has(place) {
      words.add("{place.name} itself")
    } else if named.has(place) {
      words.add(place.name)
    }
  }

  if itself.has(outermost) { words.add("{outermost.name} itself") }
  listed(words.keys(), "and")
}

// The outermost recipe isn't named, since the reader is already looking at it. The others read as
// nested if each is inside the next.
fn plain_places(spots: [Spot], outermost: Place, in_full: Bool) -> Text {
  var names = Set<Text>(), is_nested = true
  for spot in spots {
    inside = spot.inside.filter(it => it != outermost).map(it => it.name)
    if not in_full { return inside.join(", in ") }

    earlier = names.size
    for name in inside { names.add(name) }
    if names.size > earlier {
      is_nested = names.size <= inside.size and names.keys() == Set.of(inside).keys()
    }
  }

  if is_nested { names.keys().join(", in ") } else { listed(names.keys(), "and") }
}

// A choice that's short doesn't say why each option is off, but no restock would bring these back.
fn awaited_drafts(recipe: Recipe) -> List<Text> {
  if recipe.is_draft { return [not_ready(recipe)] }
  if not waits_for_draft(recipe) { return [] }
  recipe.parts.flat_map(part => awaited_drafts(part))
}

fn not_ready(draft: Recipe) -> Text { "{draft.name} isn't ready" }

// For a recipe that can't be made, this is none if the trouble is further down.
fn own_trouble(recipe: Recipe, terms: Terms) -> Text? {
  if recipe.is_draft { return not_ready(recipe) }
  if terms.sold_out.has(recipe.id) { return "We're out of {recipe.name}" }
  if recipe.kind is :choice(rule) { return shortage(recipe, rule, terms) }
  if terms.allows(recipe) { return none }
  if recipe.is_mystery() {
    bare =
      "{recipe.name} has no {if recipe.parts.is_empty() { "" } else { "fixed " }}ingredients listed"
    return if terms.needs.avoided.is_empty() {
      bare
    } else {
      "{bare}, so its allergens are unknown"
    }
  }

  ingredient_trouble(recipe, terms.needs)
}

// This is for an ingredient that doesn't suit.
fn ingredient_trouble(food: Recipe, needs: Needs) -> Text {
  avoided = ticked_among(food, needs.avoided)
  if not avoided.is_empty() { return "{food.name} has {allergen_list(avoided)}" }
  if Needs { ..needs, avoided: [] }.admit(food) { return "Allergens are unknown for {food.name}" }
  if food.kind == :ingredient(:unchecked) { return "{food.name} hasn't been checked" }

  // If its shelf is one that suits, the owner needs telling which tick is to blame.
  diet = if needs.is_vegan { "vegan" } else { "vegetarian" }
  if not needs.admit(Recipe { ..food, allergens: [] }) { return "{food.name} isn't {diet}" }
  animal = ticked_among(
    food,
    if needs.is_vegan { [:shellfish, :fish, :egg, :dairy] } else { [:shellfish, :fish] },
  )
  "{food.name} has {allergen_list(animal)}, so it isn't {diet}"
}

fn ticked_among(food: Recipe, allergens: List<Allergen>) -> List<Allergen> {
  allergens.filter(allergen => food.has(allergen))
}

fn shortage(choice: Recipe, rule: Rule, terms: Terms) -> Text {
  left = open_parts(choice, terms).map(option => option.name)
  option = if terms.needs.is_empty() {
    "option"
  } else if terms.needs.is_just_vegetarian() {
    "vegetarian option"
  } else {
    "suitable option"
  }

  if left.is_empty() { return "{choice.name} has no {option} today" }
  "{choice.name} needs {rule.least} {option}s, and has only {listed(left, "and")}"
}
