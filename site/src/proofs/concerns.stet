part of concerns

pub proof fn counting_parts_is_right(concern: Concern, recipe: Recipe, terms: Terms) {
  claim can_have(concern, recipe, terms) == some_order_has(concern, recipe, terms)
  claim can_lack(concern, recipe, terms) == some_order_lacks(concern, recipe, terms)

  prove every order: Order {
    if is_complete(recipe, order, terms) {
      if is_on_plate(concern, recipe, order) {
        can_have(concern, recipe, terms)
      } else {
        can_lack(concern, recipe, terms)
      }
    }
  } by {
    no_order_is_missed(concern, recipe, order, terms)
  }

  if can_have(concern, recipe, terms) { an_order_has_it(concern, recipe, terms) }
  if can_lack(concern, recipe, terms) { an_order_goes_without(concern, recipe, terms) }
}

proof fn no_order_is_missed(concern: Concern, recipe: Recipe, order: Order, terms: Terms) {
  require is_complete(recipe, order, terms)
  claim if is_on_plate(concern, recipe, order) {
    can_have(concern, recipe, terms)
  } else {
    can_lack(concern, recipe, terms)
  }

  complete_can_be_made(recipe, order, terms)
  prove every i in 0..recipe.parts.size {
    if order.picks[i] is some(pick) {
      if is_on_plate(concern, recipe.parts[i], pick) {
        can_have(concern, recipe.parts[i], terms)
      } else {
        can_lack(concern, recipe.parts[i], terms)
      }
    }
  } by {
    if order.picks[i] is some(pick) { no_order_is_missed(concern, recipe.parts[i], pick, terms) }
  }
}

// With nothing `shunned`, these ask only for a complete order.
spec fn can_do_without(shunned: Concern?, recipe: Recipe, terms: Terms) -> Bool {
  if shunned is some(concern) {
    can_lack(concern, recipe, terms)
  } else {
    is_makeable(recipe, terms)
  }
}

spec fn does_without(shunned: Concern?, recipe: Recipe, order: Order, terms: Terms) -> Bool {
  is_complete(recipe, order, terms)
    and not (shunned is some(concern) and is_on_plate(concern, recipe, order))
}

// The order has this many picks so far, all from the parts before `end`.
spec fn is_begun(
  shunned: Concern?,
  recipe: Recipe,
  order: Order,
  end: Int,
  count: Int,
  terms: Terms,
) -> Bool {
  order.is_for(recipe) and count_picks(order.picks) == count and every i in 0..recipe.parts.size {
    if order.picks[i] is some(pick) {
      i < end and does_without(shunned, recipe.parts[i], pick, terms)
    }
  }
}

spec fn with_pick(order: Order, at: Int, pick: Order?) -> Order {
  var changed = order
  if 0 <= at < changed.picks.size { changed.picks[at] = pick }
  changed
}

proof fn an_order_goes_without(shunned: Concern?, recipe: Recipe, terms: Terms) {
  require can_do_without(shunned, recipe, terms)
  claim any order: Order { does_without(shunned, recipe, order, terms) }

  prove every part in recipe.parts {
    if can_do_without(shunned, part, terms) {
      any order: Order { does_without(shunned, part, order, terms) }
    }
  } by {
    an_order_goes_without(shunned, part, terms)
  }

  enough_picks(shunned, recipe, recipe.parts.size, recipe.least(), terms)
}

proof fn enough_picks(shunned: Concern?, recipe: Recipe, end: Int, count: Int, terms: Terms) {
  require 0 <= end <= recipe.parts.size
  require 0 <= count <= recipe.parts[..end].count(part => can_do_without(shunned, part, terms))
  require every part in recipe.parts {
    if can_do_without(shunned, part, terms) {
      any order: Order { does_without(shunned, part, order, terms) }
    }
  }

  claim any order: Order { is_begun(shunned, recipe, order, end, count, terms) }
  decreases end

  last = end - 1
  if count == 0 {
    bare = Order.of(recipe, recipe.parts.map(_ => none))
    prove is_begun(shunned, recipe, bare, end, count, terms)
  } else if not can_do_without(shunned, recipe.parts[last], terms) {
    enough_picks(shunned, recipe, last, count, terms)
    prove every order: Order {
      if is_begun(shunned, recipe, order, last, count, terms) {
        is_begun(shunned, recipe, order, end, count, terms)
      }
    }
  } else {
    enough_picks(shunned, recipe, last, count - 1, terms)
    prove every order: Order {
      every pick: Order {
        if is_begun(shunned, recipe, order, last, count - 1, terms)
            and does_without(shunned, recipe.parts[last], pick, terms) {
          any longer: Order { is_begun(shunned, recipe, longer, end, count, terms) }
        }
      }
    } by {
      prove is_begun(shunned, recipe, with_pick(order, last, pick), end, count, terms)
    }
  }
}

proof fn an_order_has_it(concern: Concern, recipe: Recipe, terms: Terms) {
  require can_have(concern, recipe, terms)
  claim some_order_has(concern, recipe, terms)

  an_order_goes_without(none, recipe, terms)
  if recipe.parts.find_where(part => can_have(concern, part, terms)) is some(at) {
    an_order_has_it(concern, recipe.parts[at], terms)
    prove every order: Order {
      every pick: Order {
        if is_complete(recipe, order, terms)
            and is_complete(recipe.parts[at], pick, terms)
            and is_on_plate(concern, recipe.parts[at], pick) {
          some_order_has(concern, recipe, terms)
        }
      }
    } by {
      // The pick takes the place of another, if there's one to spare.
      first = order.picks.find_where(it => it is not none) else at
      swapped = with_pick(
        with_pick(order, if order.picks[at] is none { first } else { at }, none),
        at,
        pick,
      )
      prove is_complete(recipe, swapped, terms) and is_on_plate(concern, recipe, swapped)
    }
  }
}
