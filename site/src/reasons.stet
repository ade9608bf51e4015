// Explains why a recipe can't be made, or can't be made to suit a guest.
import ./allergens { Allergen }
import ./needs { Needs }
import ./places { Place, Places, Spot, Whereabouts }
import ./recipe { Recipe, Rule }
import ./terms { Terms, can_make, is_makeable, open_parts, waits_for_draft }
import ./wording { allergen_list, listed }

// Gives a sentence for each thing that's in the way, with the first place that it's in, and none if
// the recipe can be made.
pub fn why_not(recipe: Recipe, terms: Terms) -> List<Text> {
  claim result.is_empty() == is_makeable(recipe, terms)

  troubles = troubles_in(recipe, terms, :to_choices)
  troubles.map((trouble, spots) => sentence(trouble, Whereabouts(recipe, spots).first_spot()))
}

// This is for a guest with needs. Where those leave a choice short, it goes on down to what's wrong
// with each option. A trouble is said once, with all the sauces and dishes that it's in.
pub fn why_unsuitable(recipe: Recipe, terms: Terms) -> List<Text> {
  claim result.is_empty() == is_makeable(recipe, terms)

  if not can_make(recipe, terms.for_anyone()) { return why_not(recipe, terms) }
  troubles = troubles_in(recipe, terms, :to_options)
  troubles.map((trouble, spots) => sentence(trouble, Whereabouts(recipe, spots).every_spot()))
}

fn sentence(trouble: Str, places: Places) -> Text {
  words = places.text()
  if words.is_empty() { "{trouble}." } else { "{trouble} (in {words})." }
}

// Whether to stop at a choice that's short, or go on to what's wrong with each of its options.
type Depth = to_choices | to_options

fn troubles_in(recipe: Recipe, terms: Terms, depth: Depth) -> Map<Text, List<Spot>> {
  claim result.is_empty() == is_makeable(recipe, terms)

  var troubles = Map<Text, List<Spot>>()
  add_troubles(recipe, terms, Spot {}, depth, edit troubles)
  troubles
}

fn add_troubles(
  recipe: Recipe,
  terms: Terms,
  spot: Spot,
  depth: Depth,
  edit troubles: Map<Text, List<Spot>>,
) {
  claim troubles.is_empty() == ((old troubles).is_empty() and is_makeable(recipe, terms))

  if can_make(recipe, terms) { return }
  if own_trouble(recipe, terms) is some(trouble) {
    troubles.get_or_insert(trouble, []).push(spot)
    if not terms.allows(recipe) { return }
    if depth == :to_choices {
      for draft in awaited_drafts(recipe) { troubles.get_or_insert(draft, []).push(spot) }
      return
    }
  }

  var inner = Spot { inside: spot.inside }
  if not recipe.is_choice() { inner.inside.insert(0, Place.of(recipe)) }
  spec had_none = troubles.is_empty()
  for at, part in recipe.parts {
    invariant troubles.is_empty()
      == (had_none and recipe.parts[..at].all(it => is_makeable(it, terms)))

    // A guest isn't told of an option that's a draft.
    if recipe.is_choice() and waits_for_draft(part) { continue }
    inner.is_fixed_part = not recipe.is_choice() and not part.is_choice()
    add_troubles(part, terms, inner, depth, edit troubles)
  }
}

// A choice that's short doesn't say why each option is off, but no restock would bring these back.
fn awaited_drafts(recipe: Recipe) -> List<Text> {
  if recipe.is_draft { return [not_ready(recipe)] }
  if not waits_for_draft(recipe) { return [] }
  recipe.parts.flat_map(part => awaited_drafts(part))
}

fn not_ready(draft: Recipe) -> Text { "{draft.name} isn't ready" }

// For a recipe that can't be made, this is none if the trouble is further down.
fn own_trouble(recipe: Recipe, terms: Terms) -> Text? {
  if recipe.is_draft { return not_ready(recipe) }
  if terms.sold_out.has(recipe.id) { return "We're out of {recipe.name}" }
  if recipe.kind is :choice(rule) { return shortage(recipe, rule, terms) }
  if terms.allows(recipe) { return none }
  if recipe.is_mystery() {
    bare =
      "{recipe.name} has no {if recipe.parts.is_empty() { "" } else { "fixed " }}ingredients listed"
    return if terms.needs.avoided.is_empty() {
      bare
    } else {
      "{bare}, so its allergens are unknown"
    }
  }

  ingredient_trouble(recipe, terms.needs)
}

// This is for an ingredient that doesn't suit.
fn ingredient_trouble(food: Recipe, needs: Needs) -> Text {
  avoided = ticked_among(food, needs.avoided)
  if not avoided.is_empty() { return "{food.name} has {allergen_list(avoided)}" }
  if Needs { ..needs, avoided: [] }.admit(food) { return "Allergens are unknown for {food.name}" }
  if food.kind == :ingredient(:unchecked) { return "{food.name} hasn't been checked" }

  // If its shelf is one that suits, the owner needs telling which tick is to blame.
  diet = if needs.is_vegan { "vegan" } else { "vegetarian" }
  if not needs.admit(Recipe { ..food, allergens: [] }) { return "{food.name} isn't {diet}" }
  animal = ticked_among(
    food,
    if needs.is_vegan { [:shellfish, :fish, :egg, :dairy] } else { [:shellfish, :fish] },
  )
  "{food.name} has {allergen_list(animal)}, so it isn't {diet}"
}

fn ticked_among(food: Recipe, allergens: List<Allergen>) -> List<Allergen> {
  allergens.filter(allergen => food.has(allergen))
}

fn shortage(choice: Recipe, rule: Rule, terms: Terms) -> Text {
  left = open_parts(choice, terms).map(option => option.name)
  option = if terms.needs.is_empty() {
    "option"
  } else if terms.needs.is_just_vegetarian() {
    "vegetarian option"
  } else {
    "suitable option"
  }

  if left.is_empty() { return "{choice.name} has no {option} today" }
  "{choice.name} needs {rule.least} {option}s, and has only {listed(left, "and")}"
}
