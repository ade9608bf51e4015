// Explains why a recipe can't be made, or can't be made vegetarian.
import ./recipe { Recipe, Rule }
import ./terms { Terms, can_make, is_makeable, open_parts, waits_for_draft }
import ./wording { listed }

// Gives a sentence for each thing that's in the way, and none if the recipe can be made.
pub fn why_not(recipe: Recipe, terms: Terms) -> List<Text> {
  claim result.is_empty() == is_makeable(recipe, terms)

  var sentences = List<Text>()
  for obstacle in obstacles(recipe, terms) {
    // The outermost place is the recipe itself, which the reader is already looking at.
    places = obstacle.inside[..max(obstacle.inside.size - 1, 0)].map(name => "in {name}")
    aside = if places.is_empty() { "" } else { " ({places.join(", ")})" }
    sentences.push("{obstacle.trouble}{aside}.")
  }

  sentences
}

// `inside` names what holds it, from the innermost outward.
data Obstacle { trouble: Text, inside: List<Text> = [] }

fn obstacles(recipe: Recipe, terms: Terms) -> List<Obstacle> {
  claim result.is_empty() == is_makeable(recipe, terms)

  if can_make(recipe, terms) { return [] }
  if own_trouble(recipe, terms) is some(trouble) {
    var own: List<Obstacle> = [Obstacle { trouble }]
    if recipe.is_choice() and waits_for_draft(recipe) { own.append(awaited_drafts(recipe)) }
    return own
  }

  var found = List<Obstacle>()
  for at, part in recipe.parts {
    invariant found.is_empty() == recipe.parts[..at].all(it => is_makeable(it, terms))

    spec had_none = found.is_empty()
    for done, obstacle in obstacles(part, terms) {
      invariant found.is_empty() == (had_none and done == 0)

      if found.any(earlier => earlier.trouble == obstacle.trouble) { continue }
      found.push(Obstacle { ..obstacle, inside: obstacle.inside + [recipe.name] })
    }
  }

  found
}

// A choice that's short doesn't say why each option is off, but no restock would bring these back.
fn awaited_drafts(recipe: Recipe) -> List<Obstacle> {
  if recipe.is_draft { return [Obstacle { trouble: not_ready(recipe) }] }

  var found = List<Obstacle>()
  for part in recipe.parts {
    if not waits_for_draft(part) { continue }
    for obstacle in awaited_drafts(part) {
      if not found.has(obstacle) { found.push(obstacle) }
    }
  }

  found
}

fn not_ready(draft: Recipe) -> Text { "{draft.name} isn't ready" }

// For a recipe that can't be made, this is none if the trouble is further down.
fn own_trouble(recipe: Recipe, terms: Terms) -> Text? {
  if recipe.is_draft { return not_ready(recipe) }
  if terms.sold_out.has(recipe.id) { return "We're out of {recipe.name}" }
  if recipe.kind is :choice(rule) { return shortage(recipe, rule, terms) }
  if terms.allows(recipe) { return none }

  match recipe.kind {
    :ingredient(:unchecked) => "{recipe.name} hasn't been checked"
    :ingredient(_) => "{recipe.name} isn't vegetarian"
    _ if recipe.parts.is_empty() => "{recipe.name} has no ingredients listed"
    else => "{recipe.name} has no fixed ingredients listed"
  }
}

fn shortage(choice: Recipe, rule: Rule, terms: Terms) -> Text {
  left = open_parts(choice, terms).map(option => option.name)
  option = if terms.needs.is_vegetarian { "vegetarian option" } else { "option" }
  if left.is_empty() { return "{choice.name} has no {option} today" }
  "{choice.name} needs {rule.least} {option}s, and has only {listed(left, "and")}"
}
