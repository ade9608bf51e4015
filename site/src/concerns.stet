// What it means for an allergen or a swap to be in an order. The claims in labels.stet,
// order_allergens.stet and swaps.stet are all stated in these words.
import ./allergens { Allergen }
import ./cheapest { complete_can_be_made }
import ./order { Order, count_picks, is_complete }
import ./recipe { Recipe, Swap }
import ./terms { Terms, is_makeable }

part proofs/concerns

// Something that a guest has to be told about.
pub type Concern = allergen(Allergen) | unknown | swap(Swap)

// This looks only at the recipe itself, and not at its parts.
pub fn Concern.is_in(self, recipe: Recipe) -> Bool {
  match self {
    :allergen(allergen) => recipe.has(allergen)
    :unknown => recipe.is_unknown()
    :swap(swap) => recipe.swap == swap
  }
}

pub spec fn is_on_plate(concern: Concern, recipe: Recipe, order: Order) -> Bool {
  concern.is_in(recipe) or any i in 0..min(recipe.parts.size, order.picks.size) {
    order.picks[i] is some(pick) and is_on_plate(concern, recipe.parts[i], pick)
  }
}

pub spec fn some_order_has(concern: Concern, recipe: Recipe, terms: Terms) -> Bool {
  any order: Order {
    is_complete(recipe, order, terms) and is_on_plate(concern, recipe, order)
  }
}

pub spec fn some_order_lacks(concern: Concern, recipe: Recipe, terms: Terms) -> Bool {
  any order: Order {
    is_complete(recipe, order, terms) and not is_on_plate(concern, recipe, order)
  }
}

// These two give the same answers part by part, as the code works them out.
// `counting_parts_is_right` proves that.
pub spec fn can_have(concern: Concern, recipe: Recipe, terms: Terms) -> Bool {
  is_makeable(recipe, terms)
    and (concern.is_in(recipe) or recipe.parts.any(part => can_have(concern, part, terms)))
}

pub spec fn can_lack(concern: Concern, recipe: Recipe, terms: Terms) -> Bool {
  terms.allows(recipe)
    and not concern.is_in(recipe)
    and recipe.parts.count(part => can_lack(concern, part, terms)) >= recipe.least()
}
