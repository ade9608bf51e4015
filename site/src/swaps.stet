// The swaps that a menu gives for a dish, and the dialog for an order.
import ./concerns { can_have, counting_parts_is_right, is_on_plate, some_order_has }
import ./order { Order }
import ./recipe { Recipe, Swap }
import ./terms { Terms, count_makeable, is_makeable }

// Each swap that any of a dish's orders has.
pub fn swaps_on_menu(recipe: Recipe, terms: Terms) -> Set<Swap> {
  claim every swap: Swap {
    result.has(swap) == some_order_has(:swap(swap), recipe, terms)
  }

  prove every swap: Swap {
    can_have(:swap(swap), recipe, terms) == some_order_has(:swap(swap), recipe, terms)
  } by {
    counting_parts_is_right(:swap(swap), recipe, terms)
  }

  Set.of(open_swaps(recipe, terms) else [])
}

pub fn prints_any_swap(menu: Recipe, terms: Terms) -> Bool {
  menu.parts.any(section => section.parts.any(dish => not swaps_on_menu(dish, terms).is_empty()))
}

// This is none for a recipe that has no complete order.
fn open_swaps(recipe: Recipe, terms: Terms) -> List<Swap>? {
  claim (result is not none) == is_makeable(recipe, terms)
  claim every swap: Swap {
    (result is some(all) and all.has(swap)) == can_have(:swap(swap), recipe, terms)
  }

  if not terms.allows(recipe) { return none }

  var found = List<Swap>(), open = 0
  if recipe.swap is some(swap) { found.push(swap) }
  for at, part in recipe.parts {
    invariant open == count_makeable(recipe.parts[..at], terms)
    invariant every swap: Swap {
      found.has(swap)
        == (recipe.swap == swap or recipe.parts[..at].any(it => can_have(:swap(swap), it, terms)))
    }

    found.append(open_swaps(part, terms) else continue)
    open += 1
  }

  if open >= recipe.least() { found } else { none }
}

// Each swap that an order has so far.
pub fn swaps_in_order(recipe: Recipe, order: Order) -> Set<Swap> {
  claim every swap: Swap { result.has(swap) == is_on_plate(:swap(swap), recipe, order) }

  var found = Set<Swap>()
  if recipe.swap is some(swap) { found.add(swap) }
  for at, part in recipe.parts {
    pick = order.picks[at] else continue
    for swap in swaps_in_order(part, pick) { found.add(swap) }
  }

  found
}
