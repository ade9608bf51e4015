// What can still be made, given what has run out and whom it's for.
import ./recipe { Id, Recipe }

pub data Terms { sold_out: Set<Id> = Set(), is_vegetarian: Bool = false }

pub fn Terms.for_vegetarian(self) -> Terms { Terms { ..self, is_vegetarian: true } }

// This looks only at the recipe itself, and not at its parts.
pub fn Terms.allows(self, recipe: Recipe) -> Bool {
  not @sold_out.has(recipe.id) and (not @is_vegetarian or recipe.is_vegetarian_itself())
}

pub fn can_make(recipe: Recipe, terms: Terms) -> Bool {
  terms.allows(recipe) and recipe.parts.count(part => can_make(part, terms)) >= recipe.least()
}
