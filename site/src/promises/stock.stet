// What has run out, or isn't ready, is never sold, and nothing else is lost with it.
part of promises

// Nobody is sold something that has run out, however deep in a sauce it is.
pub proof fn nothing_sold_out_is_served(recipe: Recipe, order: Order, terms: Terms, id: Id) {
  require is_complete(recipe, order, terms) and terms.sold_out.has(id)
  claim not uses(order, id)

  prove every i in 0..order.picks.size {
    not (order.picks[i] is some(pick) and uses(pick, id))
  } by {
    if order.picks[i] is some(pick) { nothing_sold_out_is_served(recipe.parts[i], pick, terms, id) }
  }
}

// Nobody is sold a dish or a set that the owner hasn't called ready, however deep it is.
pub proof fn no_draft_is_served(book: Book, recipe: Recipe, order: Order, terms: Terms, id: Id) {
  require is_from(book, recipe) and is_complete(recipe, order, terms)
  require book.entries.get(id) is some(entry) and entry.kind is :dish | :set and not entry.is_ready
  claim not uses(order, id)

  prove every i in 0..order.picks.size {
    not (order.picks[i] is some(pick) and uses(pick, id))
  } by {
    if order.picks[i] is some(pick) { no_draft_is_served(book, recipe.parts[i], pick, terms, id) }
  }
}

// An order stays good unless something that it uses runs out. So no sale is lost to an ingredient
// that the guest wasn't going to have. Restocking takes an order away only by ending a swap, which
// makes it another recipe.
pub proof fn only_its_own_ingredients_matter(
  recipe: Recipe,
  order: Order,
  before: Terms,
  after: Terms,
) {
  require is_complete(recipe, order, before) and before.needs == after.needs
  require every id in after.sold_out { not uses(order, id) }
  claim is_complete(recipe, order, after)

  prove every i in 0..order.picks.size {
    if order.picks[i] is some(pick) { is_complete(recipe.parts[i], pick, after) }
  } by {
    if order.picks[i] is some(pick) {
      only_its_own_ingredients_matter(recipe.parts[i], pick, before, after)
    }
  }
}
