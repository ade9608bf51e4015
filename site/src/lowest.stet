// Fills "pick two" as cheaply as it can be filled. An option that's unavailable has no price.

pub spec fn count_priced(prices: [Int?]) -> Int { prices.count(price => price is not none) }

pub spec fn sum_priced(prices: [Int?]) -> Int { prices.sum(price => price else 0) }

// `kept` is `prices` with some of them left out.
pub spec fn is_selection(kept: [Int?], prices: [Int?]) -> Bool {
  kept.size == prices.size and every i in 0..kept.size { kept[i] is none or kept[i] == prices[i] }
}

// Nothing that's kept costs more than `bar`, and nothing that's left out costs less.
pub spec fn is_split_at(kept: [Int?], prices: [Int?], bar: Int) -> Bool {
  every i in 0..min(kept.size, prices.size) {
    if prices[i] is some(price) {
      if kept[i] is none { price >= bar } else { price <= bar }
    }
  }
}

// `bar` is the last price that was taken.
pub data Lowest { kept: List<Int?>, bar: Int }

// Keeps the `count` lowest prices where they stand. Of two that are equal, it takes the earlier.
pub fn lowest(prices: [Int?], count: Size) -> Lowest {
  proved require count <= count_priced(prices)
  proved require every price in prices { (price else 0) >= 0 }
  claim is_selection(result.kept, prices) and count_priced(result.kept) == count
  claim result.bar >= 0 and is_split_at(result.kept, prices, result.bar)
  claim never panics

  var kept = List<Int?>.filled(prices.size, none), bar = 0
  for taken in 0..count {
    invariant is_selection(kept, prices) and count_priced(kept) == taken

    // Prices are taken in rising order, so the last one always divides the kept from the rest.
    invariant bar >= 0 and is_split_at(kept, prices, bar)

    (at, price) = lowest_left(prices, kept) else panic("there are at least `count` prices")
    kept[at] = price
    bar = price
  }

  Lowest { kept, bar }
}

fn lowest_left(prices: [Int?], kept: [Int?]) -> (Size, Int)? {
  proved require kept.size == prices.size
  claim if result is some((at, price)) {
    at < kept.size and kept[at] is none and prices[at] == price
  }

  claim every i in 0..prices.size {
    if kept[i] is none and prices[i] is some(price) { result is some((_, low)) and low <= price }
  }

  var best: (Size, Int)? = none
  for at, offered in prices {
    price = offered else continue
    if kept[at] is none and (best is none or best is some((_, low)) and price < low) {
      best = (at, price)
    }
  }

  best
}

// Any other way to pick has to pay at least the bar for each option that it swaps in, and saves at
// most the bar for each that it swaps out.
pub proof fn no_swap_saves(kept: [Int?], prices: [Int?], bar: Int, paid: [Int?]) {
  require is_selection(kept, prices) and is_split_at(kept, prices, bar)
  require paid.size == prices.size
  require every i in 0..paid.size {
    if paid[i] is some(amount) { prices[i] is some(price) and price <= amount }
  }

  claim sum_priced(kept) - bar * count_priced(kept) <= sum_priced(paid) - bar * count_priced(paid)

  if kept.size > 0 {
    last = kept.size - 1
    no_swap_saves(kept[..last], prices[..last], bar, paid[..last])
  }
}
