// Puts an order together, one pick at a time.
import ./cheapest { cheapest, complete_can_be_made, is_cheapest }
import ./order { Order, count_picks, is_complete }
import ./recipe { Id, Recipe }
import ./terms { Terms, can_make, is_makeable }

// `path` has the ids that lead down from the dish to a choice.
pub data Step { path: List<Id>, option: Id, is_picked: Bool }

// The order may be short of picks. But all that's in it can be made on these terms, and no choice
// has more picks than its rule allows.
pub spec fn is_under_way(recipe: Recipe, order: Order, terms: Terms) -> Bool {
  order.is_for(recipe)
    and is_makeable(recipe, terms)
    and count_picks(order.picks) <= recipe.most()
    and every i in 0..recipe.parts.size {
      if order.picks[i] is some(pick) { is_under_way(recipe.parts[i], pick, terms) }
    }
}

fn find_pick(picks: [Order?], id: Id) -> read Order? {
  at = try picks.find_where(it => it?.id == id)
  try picks[at]
}

// Whatever the order has picked for a choice, at any depth, `others` has in the same place.
pub spec fn picks_only(order: Order, others: [Order?]) -> Bool {
  every i in 0..order.picks.size {
    if order.picks[i] is some(pick) {
      if find_pick(others, pick.id) is some(other) {
        picks_only(pick, other.picks)
      } else {
        order.kind is not :choice(_) and picks_only(pick, [])
      }
    }
  }
}

// This is the cheapest order until the guest has chosen one. Another tab may have changed the
// pantry or the recipe since then.
pub fn current_order(recipe: Recipe, terms: Terms, chosen: Order?) -> Order? {
  claim (result is not none) == is_makeable(recipe, terms)
  claim if result is some(order) { is_under_way(recipe, order, terms) }
  claim if result is some(order) and chosen is none { is_cheapest(recipe, order, terms) }

  // An order that can still be had is never changed behind the guest's back.
  claim if chosen is some(order) and is_complete(recipe, order, terms) { result == chosen }

  // And once she has chosen, the page never picks anything for her.
  claim if chosen is some(hers) and result is some(order) {
    order == hers or picks_only(order, hers.picks)
  }

  if chosen is some(earlier) and not is_ready(recipe, earlier, terms) {
    return carry_over(recipe, earlier, terms)
  }

  order = chosen else try cheapest(recipe, terms)
  proof complete_is_under_way(recipe, order, terms)
  order
}

// Keeps the picks that can still be had, and makes up for the others as cheaply as it can.
fn carry_over(recipe: Recipe, earlier: Order, terms: Terms) -> Order? {
  claim (result is not none) == is_makeable(recipe, terms)
  claim if result is some(order) { is_under_way(recipe, order, terms) }

  if not can_make(recipe, terms) { return none }

  var order = Order.of(recipe, List<Order?>.filled(recipe.parts.size, none))
  for at, part in recipe.parts {
    if count_picks(order.picks) >= recipe.most() { break }
    if earlier.picks.first_where(it => it?.id == part.id) is some(some(kept)) {
      order.picks[at] = carry_over(part, kept, terms)
    }
  }

  // A choice that the guest has left short is still theirs to finish.
  wanted = if recipe.is_choice() {
    min(recipe.least(), count_picks(earlier.picks))
  } else {
    recipe.least()
  }

  if count_picks(order.picks) < wanted { fill(recipe, edit order, terms, wanted) }
  order
}

fn fill(recipe: Recipe, edit order: Order, terms: Terms, wanted: Size) {
  claim if is_under_way(recipe, old order, terms) { is_under_way(recipe, order, terms) }

  prices = recipe.parts.map(part => cheapest(part, terms)?.total())
  for at in List.filled_by(prices.size, it => it).sorted_by(it => prices[it] else Int.max_value()) {
    if count_picks(order.picks) < wanted { pick(recipe, edit order, terms, at) }
  }
}

pub fn take_step(recipe: Recipe, edit order: Order, terms: Terms, step: Step) {
  step_along(recipe, edit order, terms, step.path, step)
}

fn step_along(recipe: Recipe, edit order: Order, terms: Terms, path: [Id], step: Step) {
  claim if is_under_way(recipe, old order, terms) { is_under_way(recipe, order, terms) }

  at = recipe.parts.find_where(part => part.id == (path.first() else step.option)) else return
  if not path.is_empty() {
    if edit order.picks[at] is some(inner) {
      step_along(recipe.parts[at], edit inner, terms, path[1..], step)
    }
  } else if step.is_picked {
    pick(recipe, edit order, terms, at)
  } else {
    order.picks[at] = none
  }
}

// Picks an option, with its own choices filled as cheaply as they can be. If the choice is full,
// the first of its picks makes way.
pub fn pick(choice: Recipe, edit order: Order, terms: Terms, at: Size) {
  require at < choice.parts.size and at < order.picks.size

  // An option that's on offer is never a dead end.
  claim if is_complete(choice, old order, terms) and is_makeable(choice.parts[at], terms) {
    is_complete(choice, order, terms) and order.picks[at] is not none
  }

  claim if is_under_way(choice, old order, terms) { is_under_way(choice, order, terms) }

  if order.picks[at] is not none { return }
  option = cheapest(choice.parts[at], terms) else return
  proof complete_is_under_way(choice.parts[at], option, terms)
  if count_picks(order.picks) >= choice.most() {
    if order.picks.find_where(it => it is not none) is some(first) { order.picks[first] = none }
  }

  order.picks[at] = option
}

pub fn is_ready(recipe: Recipe, order: Order, terms: Terms) -> Bool {
  claim result == is_complete(recipe, order, terms)

  if not order.is_for(recipe) or not terms.allows(recipe) { return false }
  if not recipe.least() <= count_picks(order.picks) <= recipe.most() { return false }
  for at, part in recipe.parts {
    if order.picks[at] is some(picked) and not is_ready(part, picked, terms) { return false }
  }

  true
}

proof fn complete_is_under_way(recipe: Recipe, order: Order, terms: Terms) {
  require is_complete(recipe, order, terms)
  claim is_under_way(recipe, order, terms)

  prove every i in 0..recipe.parts.size {
    if order.picks[i] is some(pick) { is_under_way(recipe.parts[i], pick, terms) }
  } by {
    if order.picks[i] is some(pick) { complete_is_under_way(recipe.parts[i], pick, terms) }
  }
}
