// Explains why a recipe can't be made, or can't be made to suit a guest.
import ./allergens { Allergen }
import ./needs { Needs }
import ./recipe { Recipe, Rule }
import ./terms { Terms, can_make, is_makeable, open_parts, waits_for_draft }
import ./wording { allergen_list, listed }

// Gives a sentence for each thing that's in the way, and none if the recipe can be made.
pub fn why_not(recipe: Recipe, terms: Terms) -> List<Text> {
  claim result.is_empty() == is_makeable(recipe, terms)

  var sentences = List<Text>()
  for obstacle in obstacles(recipe, terms) {
    // The outermost place is the recipe itself, which the reader is already looking at.
    inside = obstacle.inside[..max(obstacle.inside.size - 1, 0)]
    sentences.push(sentence(obstacle.trouble, inside, is_nested: true))
  }

  sentences
}

// This is for a guest with needs. Where those leave a choice short, it goes on down to what's wrong
// with each option. A trouble is said once, with all the sauces and dishes that it's in.
pub fn why_unsuitable(recipe: Recipe, terms: Terms) -> List<Text> {
  claim result.is_empty() == is_makeable(recipe, terms)

  if not can_make(recipe, terms.for_anyone()) { return why_not(recipe, terms) }

  var troubles = Map<Text, Places>()
  add_troubles(recipe, terms, [], edit troubles, is_outermost: true)
  troubles.map((trouble, places) => sentence(trouble, places.names.keys(), places.is_nested))
}

// The sauces and dishes that a trouble is in. They're nested if each is inside the next.
data Places { names: Set<Text> = Set(), is_nested: Bool = true }

// `inside` is one way out from the trouble, so each of those is inside the next.
fn Places.add(edit self, inside: [Text]) {
  earlier = @names.size
  for name in inside { @names.add(name) }
  if @names.size > earlier {
    @is_nested = @names.size <= inside.size and @names.keys() == Set.of(inside).keys()
  }
}

// The outermost recipe isn't named as a place, since the reader is already looking at it.
fn add_troubles(
  recipe: Recipe,
  terms: Terms,
  inside: [Text],
  edit troubles: Map<Text, Places>,
  is_outermost: Bool = false,
) {
  claim troubles.is_empty() == ((old troubles).is_empty() and is_makeable(recipe, terms))

  if can_make(recipe, terms) { return }
  if own_trouble(recipe, terms) is some(trouble) {
    troubles.get_or_insert(trouble, Places {}).add(inside)
    if not terms.allows(recipe) { return }
  }

  var holders: List<Text> = if is_outermost or recipe.is_choice() { [] } else { [recipe.name] }
  holders.extend(inside)
  spec had_none = troubles.is_empty()
  for at, part in recipe.parts {
    invariant troubles.is_empty()
      == (had_none and recipe.parts[..at].all(it => is_makeable(it, terms)))

    // A guest isn't told of an option that's a draft.
    if not (recipe.is_choice() and waits_for_draft(part)) {
      add_troubles(part, terms, holders, edit troubles)
    }
  }
}

fn sentence(trouble: Str, inside: [Text], is_nested: Bool) -> Text {
  if inside.is_empty() { return "{trouble}." }
  "{trouble} (in {if is_nested { inside.join(", in ") } else { listed(inside, "and") }})."
}

// `inside` names what holds it, from the innermost outward.
data Obstacle { trouble: Text, inside: List<Text> = [] }

fn obstacles(recipe: Recipe, terms: Terms) -> List<Obstacle> {
  claim result.is_empty() == is_makeable(recipe, terms)

  if can_make(recipe, terms) { return [] }
  if own_trouble(recipe, terms) is some(trouble) {
    var own: List<Obstacle> = [Obstacle { trouble }]
    if recipe.is_choice() and waits_for_draft(recipe) { own.append(awaited_drafts(recipe)) }
    return own
  }

  var found = List<Obstacle>()
  for at, part in recipe.parts {
    invariant found.is_empty() == recipe.parts[..at].all(it => is_makeable(it, terms))

    spec had_none = found.is_empty()
    for done, obstacle in obstacles(part, terms) {
      invariant found.is_empty() == (had_none and done == 0)

      if found.any(earlier => earlier.trouble == obstacle.trouble) { continue }
      found.push(Obstacle { ..obstacle, inside: obstacle.inside + [recipe.name] })
    }
  }

  found
}

// A choice that's short doesn't say why each option is off, but no restock would bring these back.
fn awaited_drafts(recipe: Recipe) -> List<Obstacle> {
  if recipe.is_draft { return [Obstacle { trouble: not_ready(recipe) }] }

  var found = List<Obstacle>()
  for part in recipe.parts {
    if not waits_for_draft(part) { continue }
    for obstacle in awaited_drafts(part) {
      if not found.has(obstacle) { found.push(obstacle) }
    }
  }

  found
}

fn not_ready(draft: Recipe) -> Text { "{draft.name} isn't ready" }

// For a recipe that can't be made, this is none if the trouble is further down.
fn own_trouble(recipe: Recipe, terms: Terms) -> Text? {
  if recipe.is_draft { return not_ready(recipe) }
  if terms.sold_out.has(recipe.id) { return "We're out of {recipe.name}" }
  if recipe.kind is :choice(rule) { return shortage(recipe, rule, terms) }
  if terms.allows(recipe) { return none }
  if recipe.is_mystery() {
    bare =
      "{recipe.name} has no {if recipe.parts.is_empty() { "" } else { "fixed " }}ingredients listed"
    return if terms.needs.avoided.is_empty() {
      bare
    } else {
      "{bare}, so its allergens are unknown"
    }
  }

  ingredient_trouble(recipe, terms.needs)
}

// This is for an ingredient that doesn't suit.
fn ingredient_trouble(food: Recipe, needs: Needs) -> Text {
  avoided = ticked_among(food, needs.avoided)
  if not avoided.is_empty() { return "{food.name} has {allergen_list(avoided)}" }
  if Needs { ..needs, avoided: [] }.admit(food) { return "Allergens are unknown for {food.name}" }
  if food.kind == :ingredient(:unchecked) { return "{food.name} hasn't been checked" }

  // If its shelf is one that suits, the owner needs telling which tick is to blame.
  diet = if needs.is_vegan { "vegan" } else { "vegetarian" }
  if not needs.admit(Recipe { ..food, allergens: [] }) { return "{food.name} isn't {diet}" }
  animal = ticked_among(
    food,
    if needs.is_vegan { [:shellfish, :fish, :egg, :dairy] } else { [:shellfish, :fish] },
  )
  "{food.name} has {allergen_list(animal)}, so it isn't {diet}"
}

fn ticked_among(food: Recipe, allergens: List<Allergen>) -> List<Allergen> {
  allergens.filter(allergen => food.has(allergen))
}

fn shortage(choice: Recipe, rule: Rule, terms: Terms) -> Text {
  left = open_parts(choice, terms).map(option => option.name)
  option = if terms.needs.is_empty() {
    "option"
  } else if terms.needs.is_just_vegetarian() {
    "vegetarian option"
  } else {
    "suitable option"
  }

  if left.is_empty() { return "{choice.name} has no {option} today" }
  "{choice.name} needs {rule.least} {option}s, and has only {listed(left, "and")}"
}
