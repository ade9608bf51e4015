// What a guest can't eat. They're never saved, so they belong to one menu or one order.
import ./allergens { Allergen }
import ./recipe { Recipe }

pub data Needs { is_vegetarian: Bool = false, is_vegan: Bool = false, avoided: List<Allergen> = [] }

pub fn Needs.has_diet(self) -> Bool { @is_vegetarian or @is_vegan }

// Whatever meets these needs meets the others too.
pub spec fn Needs.cover(self, others: Needs) -> Bool {
  (@is_vegetarian or not others.is_vegetarian)
    and (@is_vegan or not others.is_vegan)
    and every allergen in others.avoided { @avoided.has(allergen) }
}

// This looks only at the recipe itself, and not at its parts.
pub fn Needs.admit(self, recipe: Recipe) -> Bool {
  (not @is_vegetarian or recipe.is_vegetarian_itself())
    and (not @is_vegan or recipe.is_vegan_itself())
    and (@avoided.is_empty() or not recipe.is_unknown() and not @avoided.any(it => recipe.has(it)))
}
