// What a menu says about a dish's allergens.
import ./allergens { Allergen }
import ./concerns {
  Concern, can_have, can_lack, counting_parts_is_right, some_order_has, some_order_lacks,
}
import ./recipe { Recipe }
import ./terms { Terms, count_makeable, is_makeable }

pub spec fn are_labels_for(given: Labels, recipe: Recipe, terms: Terms) -> Bool {
  given.has_unknown == some_order_has(:unknown, recipe, terms) and every it: Allergen {
    given.contains.has(it) == not some_order_lacks(:allergen(it), recipe, terms)
      and given.depends.has(it)
        == (some_order_has(:allergen(it), recipe, terms)
          and some_order_lacks(:allergen(it), recipe, terms))
  }
}

// Every order has what's in `contains`, and only some have what's in `depends`.
pub data Labels { contains: List<Allergen> = [], depends: List<Allergen> = [], has_unknown: Bool }

// This is for a recipe that can be made.
pub fn labels(recipe: Recipe, terms: Terms) -> Labels {
  claim are_labels_for(result, recipe, terms)

  prove every concern: Concern {
    can_have(concern, recipe, terms) == some_order_has(concern, recipe, terms)
      and can_lack(concern, recipe, terms) == some_order_lacks(concern, recipe, terms)
  } by {
    counting_parts_is_right(concern, recipe, terms)
  }

  var found = Labels { has_unknown: orders_of(recipe, terms, :unknown).some_have_it }
  for allergen in Allergen.all {
    orders = orders_of(recipe, terms, :allergen(allergen))
    if not orders.some_lack_it {
      found.contains.push(allergen)
    } else if orders.some_have_it {
      found.depends.push(allergen)
    }
  }

  found
}

// Neither is true of a recipe that has no complete order.
data Orders { some_have_it: Bool = false, some_lack_it: Bool = false }

fn orders_of(recipe: Recipe, terms: Terms, concern: Concern) -> Orders {
  claim (result.some_have_it or result.some_lack_it) == is_makeable(recipe, terms)
  claim result.some_have_it == can_have(concern, recipe, terms)
  claim result.some_lack_it == can_lack(concern, recipe, terms)

  if not terms.allows(recipe) { return Orders {} }

  var open = 0, free = 0, is_in_a_part = false
  for at, part in recipe.parts {
    invariant free <= open and open == count_makeable(recipe.parts[..at], terms)

    // An order can go without it only if there are enough of these parts to meet the rule.
    invariant free == recipe.parts[..at].count(it => can_lack(concern, it, terms))
    invariant is_in_a_part == recipe.parts[..at].any(it => can_have(concern, it, terms))
    invariant is_in_a_part or free == open

    inner = orders_of(part, terms, concern)
    if inner.some_have_it or inner.some_lack_it { open += 1 }
    if inner.some_lack_it { free += 1 }
    if inner.some_have_it { is_in_a_part = true }
  }

  // A rule always has room for one pick, so any part that's open is in some order.
  is_own = concern.is_in(recipe)
  Orders {
    some_have_it: open >= recipe.least() and (is_own or is_in_a_part),
    some_lack_it: free >= recipe.least() and not is_own,
  }
}
