// What a guest with needs is never served: an animal, what she avoids, or food that isn't listed.
part of promises

spec fn may_have_animal(order: Order) -> Bool {
  order.kind is :ingredient(:meat | :seafood | :unchecked)
    or any pick in order.picks { pick is some(part) and may_have_animal(part) }
}

// A vegetarian or a vegan is never served meat, seafood or anything that hasn't been checked.
pub proof fn vegetarians_get_no_animal(recipe: Recipe, order: Order, terms: Terms) {
  require is_complete(recipe, order, terms) and (terms.needs.is_vegetarian or terms.needs.is_vegan)
  claim not may_have_animal(order)

  prove every i in 0..order.picks.size {
    not (order.picks[i] is some(pick) and may_have_animal(pick))
  } by {
    if order.picks[i] is some(pick) { vegetarians_get_no_animal(recipe.parts[i], pick, terms) }
  }
}

// By what the owner has put in the book, this ingredient could harm or offend the guest.
spec fn is_bad_for(needs: Needs, book: Book, id: Id) -> Bool {
  is_from_the_sea = is_ticked(book, id, :fish) or is_ticked(book, id, :shellfish)
  is_from_the_farm = is_ticked(book, id, :egg)
    or is_ticked(book, id, :dairy)
    or book.entries.get(id)?.kind == :ingredient(:egg_or_dairy)
  needs.is_vegetarian and is_from_the_sea
    or needs.is_vegan and (is_from_the_sea or is_from_the_farm)
    or any allergen in needs.avoided { is_ticked(book, id, allergen) or is_unticked_food(book, id) }
}

// A guest never gets what she avoids or what may have it, however deep in a sauce it is. Nor is it
// ever in an order that the dialog has half put together.
pub proof fn nothing_bad_for_her_is_served(
  book: Book,
  recipe: Recipe,
  order: Order,
  terms: Terms,
  id: Id,
) {
  require is_from(book, recipe) and is_bad_for(terms.needs, book, id)
  require is_complete(recipe, order, terms) or is_under_way(recipe, order, terms)
  claim not uses(order, id)

  prove every i in 0..order.picks.size {
    not (order.picks[i] is some(pick) and uses(pick, id))
  } by {
    if order.picks[i] is some(pick) {
      nothing_bad_for_her_is_served(book, recipe.parts[i], pick, terms, id)
    }
  }
}

spec fn has_food(order: Order) -> Bool {
  order.kind is :ingredient(source) and source != :request
    or any pick in order.picks { pick is some(part) and has_food(part) }
}

spec fn has_mystery(order: Order) -> Bool {
  order.kind is :set | :dish | :sauce and not has_food(order)
    or any pick in order.picks { pick is some(part) and has_mystery(part) }
}

// If a guest has any need, each set, dish and sauce on her plate has some listed food in it,
// whatever was picked.
pub proof fn careful_guests_get_no_mystery(recipe: Recipe, order: Order, terms: Terms) {
  require is_complete(recipe, order, terms) and terms.needs != Needs {}
  claim not has_mystery(order)
  claim if recipe.brings_food() { has_food(order) }

  prove every i in 0..order.picks.size {
    if order.picks[i] is some(pick) {
      not has_mystery(pick) and if recipe.parts[i].brings_food() { has_food(pick) }
    }
  } by {
    if order.picks[i] is some(pick) { careful_guests_get_no_mystery(recipe.parts[i], pick, terms) }
  }

  // Such a choice has more picks than it has options that aren't food.
  if recipe.is_choice() and recipe.brings_food() {
    prove any i in 0..order.picks.size { order.picks[i] is not none and recipe.parts[i].is_food() }
  }
}

// What lists nothing, or only optional extras, is never called vegetarian or free of an allergen.
pub proof fn the_unknown_meets_no_need(recipe: Recipe, order: Order, terms: Terms) {
  require recipe.kind is :set | :dish | :sauce and terms.needs != Needs {}
  require every part in recipe.parts { part.kind is :choice(Rule { least: 0, .. }) }
  claim not is_complete(recipe, order, terms)
}
