// Puts an order together, one pick at a time.
import ./cheapest { cheapest, complete_can_be_made, is_cheapest }
import ./order { Order, count_picks, is_complete }
import ./recipe { Id, Recipe }
import ./terms { Terms, can_make, is_makeable }

// `path` has the ids that lead down from the dish to a choice.
pub data Step { path: List<Id>, option: Id, is_picked: Bool }

// The order may be short of picks. But all that's in it can be made on these terms, and no choice
// has more picks than its rule allows.
pub spec fn is_under_way(recipe: Recipe, order: Order, terms: Terms) -> Bool {
  order.is_for(recipe)
    and is_makeable(recipe, terms)
    and count_picks(order.picks) <= recipe.most()
    and every i in 0..recipe.parts.size {
      if order.picks[i] is some(pick) { is_under_way(recipe.parts[i], pick, terms) }
    }
}

fn find_pick(picks: [Order?], id: Id) -> read Order? {
  at = try picks.find_where(it => it?.id == id)
  try picks[at]
}

// Whatever the order has picked for a choice, at any depth, `others` has in the same place.
pub spec fn picks_only(order: Order, others: [Order?]) -> Bool {
  every i in 0..order.picks.size {
    if order.picks[i] is some(pick) {
      if find_pick(others, pick.id) is some(other) {
        picks_only(pick, other.picks)
      } else {
        order.kind is not :choice(_) and picks_only(pick, [])
      }
    }
  }
}

// Each earlier pick that can still be had is in the order, unless its choice has no more room.
pub spec fn keeps_the_rest(
  recipe: Recipe,
  picks: [Order?],
  earlier: [Order?],
  terms: Terms,
) -> Bool {
  picks.size <= recipe.parts.size and every i in 0..picks.size {
    if find_pick(earlier, recipe.parts[i].id) is some(was) and is_makeable(recipe.parts[i], terms) {
      if picks[i] is some(pick) {
        keeps_the_rest(recipe.parts[i], pick.picks, was.picks, terms)
      } else {
        recipe.is_choice() and count_picks(picks) >= recipe.most()
      }
    }
  }
}

// This is the cheapest order until the guest has chosen one. Another tab may have changed the
// pantry or the recipe since then.
pub fn current_order(recipe: Recipe, terms: Terms, chosen: Order?) -> Order? {
  claim (result is not none) == is_makeable(recipe, terms)
  claim if result is some(order) { is_under_way(recipe, order, terms) }
  claim if result is some(order) and chosen is none { is_cheapest(recipe, order, terms) }

  // An order that can still be had is never changed behind the guest's back.
  claim if chosen is some(order) and is_complete(recipe, order, terms) { result == chosen }

  // And once she has chosen, the page never picks anything for her, or drops more than it must.
  claim if chosen is some(hers) and result is some(order) and order != hers {
    picks_only(order, hers.picks) and keeps_the_rest(recipe, order.picks, hers.picks, terms)
  }

  if chosen is some(earlier) and not is_ready(recipe, earlier, terms) {
    return if can_make(recipe, terms) { carry_over(recipe, earlier.picks, terms) } else { none }
  }

  order = chosen else try cheapest(recipe, terms)
  proof complete_is_under_way(recipe, order, terms)
  order
}

// Keeps the picks that can still be had, and puts nothing in place of the others.
pub fn carry_over(recipe: Recipe, earlier: [Order?], terms: Terms) -> Order {
  claim result.is_for(recipe)
  claim if is_makeable(recipe, terms) { is_under_way(recipe, result, terms) }
  claim picks_only(result, earlier) and keeps_the_rest(recipe, result.picks, earlier, terms)

  var picks = List<Order?>()
  for at, part in recipe.parts {
    invariant picks.size == at and keeps_the_rest(recipe, picks, earlier, terms)

    can_stay =
      not recipe.is_choice() or count_picks(picks) < recipe.most() and can_make(part, terms)
    if find_pick(earlier, part.id) is some(kept) and can_stay {
      picks.push(carry_over(part, kept.picks, terms))
    } else {
      picks.push(if recipe.is_choice() { none } else { carry_over(part, [], terms) })
    }
  }

  Order.of(recipe, picks)
}

// `path` leads to the choice that it was picked for, as a step's does.
pub data LostPick { path: List<Id>, name: Text }

// The picks that `kept` no longer has. What was picked inside one of those isn't listed as well.
pub fn lost_picks(earlier: Order, kept: [Order?]) -> List<LostPick> {
  claim result.is_empty() == picks_only(earlier, kept)

  var lost = List<LostPick>()
  for place in earlier.picks {
    pick = place else continue
    inside = if find_pick(kept, pick.id) is some(now) {
      lost_picks(pick, now.picks)
    } else if earlier.kind is :choice(_) {
      lost.push(LostPick { path: [], name: pick.name })
      continue
    } else {
      lost_picks(pick, [])
    }

    lost.append(inside.map(it => LostPick { ..it, path: [pick.id] + it.path }))
  }

  lost
}

// `is_for_needs` says that the pick could have stayed for a guest who had no needs.
pub data TakenOut { pick: LostPick, is_for_needs: Bool }

// What an order loses when it's carried over to these terms.
pub fn taken_out(recipe: Recipe, hers: Order, terms: Terms) -> List<TakenOut> {
  lost = lost_picks(hers, carry_over(recipe, hers.picks, terms).picks)
  if lost.is_empty() { return [] }

  gone = Set.of(lost_picks(hers, carry_over(recipe, hers.picks, terms.for_anyone()).picks))
  lost.map(it => TakenOut { pick: it, is_for_needs: not gone.has(it) })
}

pub fn TakenOut.sentence(self) -> Text {
  why = if @is_for_needs { "didn't suit this guest" } else { "could no longer be had" }
  "We took out {@pick.name}, which {why}."
}

pub fn take_step(recipe: Recipe, edit order: Order, terms: Terms, step: Step) {
  step_along(recipe, edit order, terms, step.path, step)
}

fn step_along(recipe: Recipe, edit order: Order, terms: Terms, path: [Id], step: Step) {
  claim if is_under_way(recipe, old order, terms) { is_under_way(recipe, order, terms) }

  at = recipe.parts.find_where(part => part.id == (path.first() else step.option)) else return
  if not path.is_empty() {
    if edit order.picks[at] is some(inner) {
      step_along(recipe.parts[at], edit inner, terms, path[1..], step)
    }
  } else if step.is_picked {
    pick(recipe, edit order, terms, at)
  } else {
    order.picks[at] = none
  }
}

// Picks an option, with its own choices filled as cheaply as they can be. If the choice is full,
// the first of its picks makes way.
pub fn pick(choice: Recipe, edit order: Order, terms: Terms, at: Size) {
  require at < choice.parts.size and at < order.picks.size

  // An option that's on offer is never a dead end.
  claim if is_complete(choice, old order, terms) and is_makeable(choice.parts[at], terms) {
    is_complete(choice, order, terms) and order.picks[at] is not none
  }

  claim if is_under_way(choice, old order, terms) { is_under_way(choice, order, terms) }

  if order.picks[at] is not none { return }
  option = cheapest(choice.parts[at], terms) else return
  proof complete_is_under_way(choice.parts[at], option, terms)
  if count_picks(order.picks) >= choice.most() {
    if order.picks.find_where(it => it is not none) is some(first) { order.picks[first] = none }
  }

  order.picks[at] = option
}

pub fn is_ready(recipe: Recipe, order: Order, terms: Terms) -> Bool {
  claim result == is_complete(recipe, order, terms)

  if not order.is_for(recipe) or not terms.allows(recipe) { return false }
  if not recipe.least() <= count_picks(order.picks) <= recipe.most() { return false }
  for at, part in recipe.parts {
    if order.picks[at] is some(picked) and not is_ready(part, picked, terms) { return false }
  }

  true
}

proof fn complete_is_under_way(recipe: Recipe, order: Order, terms: Terms) {
  require is_complete(recipe, order, terms)
  claim is_under_way(recipe, order, terms)

  prove every i in 0..recipe.parts.size {
    if order.picks[i] is some(pick) { is_under_way(recipe.parts[i], pick, terms) }
  } by {
    if order.picks[i] is some(pick) { complete_is_under_way(recipe.parts[i], pick, terms) }
  }
}
