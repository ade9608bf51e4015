part of cheapest

spec fn cost_of(pick: Order?) -> Int? {
  if pick is some(order) { cost(order) } else { none }
}

spec fn are_costs(picks: [Order?], prices: [Int?]) -> Bool {
  prices.size == picks.size and every i in 0..picks.size { prices[i] == cost_of(picks[i]) }
}

spec fn are_cheapest(parts: [Recipe], picks: [Order?], terms: Terms) -> Bool {
  picks.size == parts.size and every i in 0..parts.size {
    if picks[i] is some(pick) {
      is_cheapest(parts[i], pick, terms)
    } else {
      not is_makeable(parts[i], terms)
    }
  }
}

proof fn costs_agree(picks: [Order?], prices: [Int?]) {
  require are_costs(picks, prices)
  claim count_priced(prices) == count_picks(picks)
  claim sum_priced(prices) == picks.sum(pick => if pick is some(part) { cost(part) } else { 0 })

  if picks.size > 0 {
    costs_agree(picks[..picks.size - 1], prices[..picks.size - 1])
  }
}
