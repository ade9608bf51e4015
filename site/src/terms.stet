// What can still be made, given what has run out and whom it's for.
import ./needs { Needs }
import ./recipe { Id, Recipe }

pub data Terms { sold_out: Set<Id> = Set(), needs: Needs = Needs {} }

pub fn Terms.for_vegetarian(self) -> Terms {
  claim result.needs == Needs { ..@needs, is_vegetarian: true } and result.sold_out == @sold_out

  Terms { ..self, needs: Needs { ..@needs, is_vegetarian: true } }
}

pub fn Terms.for_any_diet(self) -> Terms {
  claim result.needs == Needs { avoided: @needs.avoided } and result.sold_out == @sold_out

  Terms { ..self, needs: Needs { avoided: @needs.avoided } }
}

pub fn Terms.for_anyone(self) -> Terms {
  claim result.needs == Needs {} and result.sold_out == @sold_out

  Terms { ..self, needs: Needs {} }
}

// Advice is for a guest who picks from what's `offered`, and has to end up with what's `wanted`.
pub type Aim { pub readonly offered: Terms, pub readonly wanted: Terms }
  claim @wanted.sold_out == @offered.sold_out and @wanted.needs.cover(@offered.needs)

// She has the menu for these terms in front of her, and wants a vegetarian order from it.
pub fn Aim.vegetarian(terms: Terms) -> Aim {
  claim result.offered == terms and result.wanted == terms.for_vegetarian()

  Aim { offered: terms, wanted: terms.for_vegetarian() }
}

// She might pick anything that's on today, and wants an order that meets these terms.
pub fn Aim.from_whole_menu(terms: Terms) -> Aim {
  claim result.offered == terms.for_anyone() and result.wanted == terms

  Aim { offered: terms.for_anyone(), wanted: terms }
}

// This looks only at the recipe itself, and not at its parts.
pub fn Terms.allows(self, recipe: Recipe) -> Bool {
  not recipe.is_draft and not @sold_out.has(recipe.id) and @needs.admit(recipe)
}

// The terms allow the recipe, and enough of its parts can be made to meet its rule.
pub spec fn is_makeable(recipe: Recipe, terms: Terms) -> Bool {
  terms.allows(recipe) and count_makeable(recipe.parts, terms) >= recipe.least()
}

pub spec fn count_makeable(parts: [Recipe], terms: Terms) -> Int {
  parts.count(part => is_makeable(part, terms))
}

pub fn can_make(recipe: Recipe, terms: Terms) -> Bool {
  claim result == is_makeable(recipe, terms)

  if not terms.allows(recipe) { return false }

  var left = 0
  for at, part in recipe.parts {
    invariant left == count_makeable(recipe.parts[..at], terms)

    if can_make(part, terms) { left += 1 }
  }

  left >= recipe.least()
}

// The parts that a guest can still be offered, in their order on the menu.
pub fn open_parts(recipe: Recipe, terms: Terms) -> List<Recipe> {
  claim result == recipe.parts.filter(part => is_makeable(part, terms))

  var open = List<Recipe>()
  for part in recipe.parts {
    if can_make(part, terms) { open.push(part) }
  }

  open
}

// Says whether it's a draft, or is short of one even with a full pantry. That's no shortage.
pub fn waits_for_draft(recipe: Recipe) -> Bool {
  recipe.is_draft
    or recipe.parts.any(part => waits_for_draft(part)) and not can_make(recipe, Terms {})
}
