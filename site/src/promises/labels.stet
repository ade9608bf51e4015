// What a dish's labels never leave out.
part of promises

// Whatever is ticked on anything in any order, the dish's labels give it. And if something in it
// has no tick, they say to ask. `given` is what `labels` is proved to return.
pub proof fn the_labels_hide_nothing(
  book: Book,
  recipe: Recipe,
  given: Labels,
  order: Order,
  terms: Terms,
  id: Id,
) {
  require is_from(book, recipe) and are_labels_for(given, recipe, terms)
  require is_complete(recipe, order, terms) and uses(order, id)
  claim every it: Allergen {
    if is_ticked(book, id, it) { given.contains.has(it) or given.depends.has(it) }
  }

  claim if is_unticked_food(book, id) { given.has_unknown }

  what_is_used_is_on_the_plate(book, recipe, order, terms, id)
}
