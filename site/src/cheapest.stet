// Finds the order that a starting price belongs to.
import ./lowest { count_priced, lowest, no_swap_saves, sum_priced }
import ./order { Order, cost, count_picks, is_complete }
import ./recipe { Recipe }
import ./terms { Terms, is_makeable, count_makeable }

part proofs/cheapest

// The order is complete, and no complete order costs less.
pub spec fn is_cheapest(recipe: Recipe, order: Order, terms: Terms) -> Bool {
  is_complete(recipe, order, terms) and every other: Order {
    if is_complete(recipe, other, terms) { cost(order) <= cost(other) }
  }
}

pub fn cheapest(recipe: Recipe, terms: Terms) -> Order? {
  claim (result is not none) == is_makeable(recipe, terms)
  claim if result is some(order) { is_cheapest(recipe, order, terms) }

  if not terms.allows(recipe) { return none }

  var picks = List<Order?>()
  for at, part in recipe.parts {
    invariant are_cheapest(recipe.parts[..at], picks, terms)

    picks.push(cheapest(part, terms))
  }

  if count_picks(picks) < recipe.least() { return none }

  // No price is negative, so it's cheapest to take as few parts as the rule allows.
  prices = prices_of(picks)
  low = lowest(prices, recipe.least())
  for at in 0..picks.size {
    if low.kept[at] is none { picks[at] = none }
  }

  order = Order.of(recipe, picks)

  // Any other order pays at least each part's lowest price, and swapping parts saves nothing.
  proof costs_agree(order.picks, low.kept)
  prove every other: Order {
    if is_complete(recipe, other, terms) { cost(order) <= cost(other) }
  } by {
    paid = other.picks.map(pick => cost_of(pick))
    costs_agree(other.picks, paid)
    prove every i in 0..paid.size {
      if paid[i] is some(amount) { prices[i] is some(price) and price <= amount }
    } by {
      if other.picks[i] is some(pick) { complete_can_be_made(recipe.parts[i], pick, terms) }
    }

    no_swap_saves(low.kept, prices, low.bar, paid)
  }

  order
}

fn prices_of(picks: [Order?]) -> List<Int?> {
  claim are_costs(picks, result)
  claim count_priced(result) == count_picks(picks)

  var prices = List<Int?>()
  for pick in picks {
    prices.push(if pick is some(order) { order.total() } else { none })
  }

  prices
}

// Nothing that has a complete order is ever hidden.
pub proof fn complete_can_be_made(recipe: Recipe, order: Order, terms: Terms) {
  require is_complete(recipe, order, terms)
  claim is_makeable(recipe, terms)

  prove every i in 0..recipe.parts.size {
    if order.picks[i] is not none { is_makeable(recipe.parts[i], terms) }
  } by {
    if order.picks[i] is some(pick) { complete_can_be_made(recipe.parts[i], pick, terms) }
  }
}
