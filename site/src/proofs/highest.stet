part of highest

spec fn are_limits(parts: [Recipe], prices: [Int], terms: Terms) -> Bool {
  prices.size == parts.size and every i in 0..parts.size {
    prices[i] >= 0 and if is_makeable(parts[i], terms) { costs_at_most(parts[i], prices[i], terms) }
  }
}

// How far the prices go above the bar, in all.
spec fn excess(prices: [Int], bar: Int) -> Int { prices.sum(price => max(price - bar, 0)) }

proof fn excess_is_in_front(prices: [Int], taken: Int, bar: Int) {
  require 0 <= taken <= prices.size
  require every i in 0..prices.size {
    if i < taken { prices[i] >= bar } else { prices[i] <= bar }
  }

  claim excess(prices, bar) == prices[..taken].sum() - bar * taken

  if prices.size > 0 {
    last = prices.size - 1
    excess_is_in_front(prices[..last], min(taken, last), bar)
  }
}

proof fn picks_cost_at_most(picks: [Order?], prices: [Int], bar: Int) {
  require picks.size == prices.size
  require every i in 0..picks.size {
    if picks[i] is some(pick) { cost(pick) <= prices[i] }
  }

  claim picks.sum(pick => if pick is some(part) { cost(part) } else { 0 })
    <= bar * count_picks(picks) + excess(prices, bar)

  if picks.size > 0 {
    last = picks.size - 1
    picks_cost_at_most(picks[..last], prices[..last], bar)
  }
}
