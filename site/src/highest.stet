// The menu says "from" only if an order can come to more than the starting price.
import ./cheapest { complete_can_be_made }
import ./order { Order, cost, count_picks, is_complete }
import ./recipe { Recipe }
import ./terms { Terms, can_make, is_makeable }

part proofs/highest

pub spec fn costs_at_most(recipe: Recipe, limit: Int, terms: Terms) -> Bool {
  limit >= 0 and every order: Order {
    if is_complete(recipe, order, terms) { cost(order) <= limit }
  }
}

// The most that an order can come to, for a recipe that can be made.
pub fn highest_price(recipe: Recipe, terms: Terms) -> Int {
  claim costs_at_most(recipe, result, terms)

  var prices = List<Int>()
  for at, part in recipe.parts {
    invariant are_limits(recipe.parts[..at], prices, terms)

    prices.push(if can_make(part, terms) { highest_price(part, terms) } else { 0 })
  }

  spec limits = prices
  falling = prices.sorted().reversed()
  taken = min(falling.size, recipe.most())

  // Each pick costs at most the dearest price that's left out, plus however far it's above that.
  spec bar = if taken < falling.size { falling[taken] } else { 0 }
  prove every i in 0..falling.size { falling[i] >= 0 }
  prove is_permutation(falling, limits)
  prove excess(falling, bar) == excess(limits, bar)
  proof excess_is_in_front(falling, taken, bar)
  prove every order: Order {
    if is_complete(recipe, order, terms) { cost(order) <= recipe.price + falling[..taken].sum() }
  } by {
    prove every i in 0..limits.size {
      if order.picks[i] is some(pick) { cost(pick) <= limits[i] }
    } by {
      if order.picks[i] is some(pick) { complete_can_be_made(recipe.parts[i], pick, terms) }
    }

    picks_cost_at_most(order.picks, limits, bar)
    prove count_picks(order.picks) <= taken
    prove bar * count_picks(order.picks) <= bar * taken
  }

  recipe.price + falling[..taken].sum()
}
