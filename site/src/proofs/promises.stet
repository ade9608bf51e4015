part of promises

proof fn what_is_used_is_on_the_plate(
  book: Book,
  recipe: Recipe,
  order: Order,
  terms: Terms,
  id: Id,
) {
  require is_from(book, recipe) and is_complete(recipe, order, terms) and uses(order, id)
  claim every it: Allergen {
    if is_ticked(book, id, it) { is_on_plate(:allergen(it), recipe, order) }
  }

  claim if is_unticked_food(book, id) { is_on_plate(:unknown, recipe, order) }

  if order.picks.find_where(it => it is some(pick) and uses(pick, id)) is some(at) {
    if order.picks[at] is some(pick) {
      what_is_used_is_on_the_plate(book, recipe.parts[at], pick, terms, id)
    }
  }
}

proof fn a_change_is_a_swap(
  book: Book,
  recipe: Recipe,
  order: Order,
  terms: Terms,
  served: Id,
  usual: Id,
) {
  require is_from(book, recipe) and has_in_place_of(book, order, served, usual)
  require is_complete(recipe, order, terms) or is_under_way(recipe, order, terms)
  claim book.swap_for(usual) is some(swap)
    and swap.stand_in == served
    and is_on_plate(:swap(swap), recipe, order)

  prove every i in 0..order.picks.size {
    if order.picks[i] is some(pick) and has_in_place_of(book, pick, served, usual) {
      book.swap_for(usual) is some(swap)
        and swap.stand_in == served
        and is_on_plate(:swap(swap), recipe.parts[i], pick)
    }
  } by {
    if order.picks[i] is some(pick) and has_in_place_of(book, pick, served, usual) {
      a_change_is_a_swap(book, recipe.parts[i], pick, terms, served, usual)
    }
  }
}
