// What a menu says about a dish's allergens and swaps, and the dialog about an order's.
import ./allergens { Allergen }
import ./cheapest { complete_can_be_made }
import ./order { Order, count_picks, is_complete }
import ./recipe { Recipe, Swap }
import ./terms { Terms, count_makeable, is_makeable }

part proofs/labels

// Something that a guest has to be told about.
pub type Concern = allergen(Allergen) | unknown | swap(Swap)

// This looks only at the recipe itself, and not at its parts.
pub fn Concern.is_in(self, recipe: Recipe) -> Bool {
  match self {
    :allergen(allergen) => recipe.has(allergen)
    :unknown => recipe.is_unknown()
    :swap(swap) => recipe.swap == swap
  }
}

pub spec fn is_on_plate(concern: Concern, recipe: Recipe, order: Order) -> Bool {
  concern.is_in(recipe) or any i in 0..min(recipe.parts.size, order.picks.size) {
    order.picks[i] is some(pick) and is_on_plate(concern, recipe.parts[i], pick)
  }
}

pub spec fn some_order_has(concern: Concern, recipe: Recipe, terms: Terms) -> Bool {
  any order: Order {
    is_complete(recipe, order, terms) and is_on_plate(concern, recipe, order)
  }
}

pub spec fn some_order_lacks(concern: Concern, recipe: Recipe, terms: Terms) -> Bool {
  any order: Order {
    is_complete(recipe, order, terms) and not is_on_plate(concern, recipe, order)
  }
}

pub spec fn are_labels_for(given: Labels, recipe: Recipe, terms: Terms) -> Bool {
  given.has_unknown == some_order_has(:unknown, recipe, terms) and every it: Allergen {
    given.contains.has(it) == not some_order_lacks(:allergen(it), recipe, terms)
      and given.depends.has(it)
        == (some_order_has(:allergen(it), recipe, terms)
          and some_order_lacks(:allergen(it), recipe, terms))
  }
}

// Every order has what's in `contains`, and only some have what's in `depends`.
pub data Labels { contains: List<Allergen> = [], depends: List<Allergen> = [], has_unknown: Bool }

// This is for a recipe that can be made.
pub fn labels(recipe: Recipe, terms: Terms) -> Labels {
  claim are_labels_for(result, recipe, terms)

  prove every concern: Concern {
    can_have(concern, recipe, terms) == some_order_has(concern, recipe, terms)
      and can_lack(concern, recipe, terms) == some_order_lacks(concern, recipe, terms)
  } by {
    counting_parts_is_right(concern, recipe, terms)
  }

  var found = Labels { has_unknown: orders_of(recipe, terms, :unknown).some_have_it }
  for allergen in Allergen.all {
    orders = orders_of(recipe, terms, :allergen(allergen))
    if not orders.some_lack_it {
      found.contains.push(allergen)
    } else if orders.some_have_it {
      found.depends.push(allergen)
    }
  }

  found
}

// Neither is true of a recipe that has no complete order.
data Orders { some_have_it: Bool = false, some_lack_it: Bool = false }

fn orders_of(recipe: Recipe, terms: Terms, concern: Concern) -> Orders {
  claim (result.some_have_it or result.some_lack_it) == is_makeable(recipe, terms)
  claim result.some_have_it == can_have(concern, recipe, terms)
  claim result.some_lack_it == can_lack(concern, recipe, terms)

  if not terms.allows(recipe) { return Orders {} }

  var open = 0, free = 0, is_in_a_part = false
  for at, part in recipe.parts {
    invariant free <= open and open == count_makeable(recipe.parts[..at], terms)

    // An order can go without it only if there are enough of these parts to meet the rule.
    invariant free == recipe.parts[..at].count(it => can_lack(concern, it, terms))
    invariant is_in_a_part == recipe.parts[..at].any(it => can_have(concern, it, terms))
    invariant is_in_a_part or free == open

    inner = orders_of(part, terms, concern)
    if inner.some_have_it or inner.some_lack_it { open += 1 }
    if inner.some_lack_it { free += 1 }
    if inner.some_have_it { is_in_a_part = true }
  }

  // A rule always has room for one pick, so any part that's open is in some order.
  is_own = concern.is_in(recipe)
  Orders {
    some_have_it: open >= recipe.least() and (is_own or is_in_a_part),
    some_lack_it: free >= recipe.least() and not is_own,
  }
}

// `from` names what brings it.
pub data Warning { key concern: Concern, from: List<Text> }

// Lists an order's allergens, and then whatever is unknown in it.
pub fn warnings(recipe: Recipe, order: Order) -> List<Warning> {
  claim every concern: Concern {
    (any it in result { it.concern == concern })
      == (concern is not :swap(_) and is_on_plate(concern, recipe, order))
  }

  var found = List<Warning>()
  for concern in Allergen.all.map(it => Concern.allergen(it)) + [Concern.unknown] {
    var names = Set<Text>()
    add_sources(recipe, order, concern, edit names)
    if not names.is_empty() { found.push(Warning { concern, from: names.keys() }) }
  }

  found
}

fn add_sources(recipe: Recipe, order: Order, concern: Concern, edit names: Set<Text>) {
  claim names.is_empty() == ((old names).is_empty() and not is_on_plate(concern, recipe, order))

  if concern.is_in(recipe) { names.add(recipe.name) }
  for at, part in recipe.parts {
    if order.picks[at] is some(pick) { add_sources(part, pick, concern, edit names) }
  }
}

// Each swap that any of a dish's orders has.
pub fn swaps_on_menu(recipe: Recipe, terms: Terms) -> Set<Swap> {
  claim every swap: Swap {
    result.has(swap) == some_order_has(:swap(swap), recipe, terms)
  }

  prove every swap: Swap {
    can_have(:swap(swap), recipe, terms) == some_order_has(:swap(swap), recipe, terms)
  } by {
    counting_parts_is_right(:swap(swap), recipe, terms)
  }

  Set.of(open_swaps(recipe, terms) else [])
}

// This is none for a recipe that has no complete order.
fn open_swaps(recipe: Recipe, terms: Terms) -> List<Swap>? {
  claim (result is not none) == is_makeable(recipe, terms)
  claim every swap: Swap {
    (result is some(all) and all.has(swap)) == can_have(:swap(swap), recipe, terms)
  }

  if not terms.allows(recipe) { return none }

  var found = List<Swap>(), open = 0
  if recipe.swap is some(swap) { found.push(swap) }
  for at, part in recipe.parts {
    invariant open == count_makeable(recipe.parts[..at], terms)
    invariant every swap: Swap {
      found.has(swap)
        == (recipe.swap == swap or recipe.parts[..at].any(it => can_have(:swap(swap), it, terms)))
    }

    found.append(open_swaps(part, terms) else continue)
    open += 1
  }

  if open >= recipe.least() { found } else { none }
}

// Each swap that an order has so far.
pub fn swaps_in_order(recipe: Recipe, order: Order) -> Set<Swap> {
  claim every swap: Swap { result.has(swap) == is_on_plate(:swap(swap), recipe, order) }

  var found = Set<Swap>()
  if recipe.swap is some(swap) { found.add(swap) }
  for at, part in recipe.parts {
    pick = order.picks[at] else continue
    for swap in swaps_in_order(part, pick) { found.add(swap) }
  }

  found
}
