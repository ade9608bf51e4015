// When a stand-in is used, and that the guest and the owner are told.
part of promises

// Somewhere in the order, the book lists `usual` and the plate has `served` instead.
spec fn has_in_place_of(book: Book, order: Order, served: Id, usual: Id) -> Bool {
  entry = book.entries.get(order.id) else return false
  any i in 0..min(order.picks.size, entry.lines.size) {
    order.picks[i] is some(pick)
      and (served != usual and entry.lines[i].part == usual and pick.id == served
        or has_in_place_of(book, pick, served, usual))
  }
}

// Nothing ever takes a listed part's place but the stand-in that the owner named for it, and that
// only while it's in stock and the ingredient is sold out.
pub proof fn a_stand_in_is_only_for_a_shortage(
  book: Book,
  recipe: Recipe,
  order: Order,
  terms: Terms,
  served: Id,
  usual: Id,
) {
  require has_good_stand_ins(book) and is_from(book, recipe)
  require is_complete(recipe, order, terms) or is_under_way(recipe, order, terms)
  require has_in_place_of(book, order, served, usual)
  claim book.entries.get(usual) is some(entry) and entry.stand_in == served
  claim book.today().sold_out.has(usual) and not book.today().sold_out.has(served)

  a_change_is_a_swap(book, recipe, order, terms, served, usual)
}

// Whoever gets one is told, by both names. The two sets are what `swaps_on_menu` and
// `swaps_in_order` are proved to return. The dialog says so even of an order that's unfinished.
pub proof fn no_stand_in_goes_unsaid(
  book: Book,
  recipe: Recipe,
  order: Order,
  terms: Terms,
  on_menu: Set<Swap>,
  in_dialog: Set<Swap>,
  served: Id,
  usual: Id,
) {
  require every it: Swap { on_menu.has(it) == some_order_has(:swap(it), recipe, terms) }
  require every it: Swap { in_dialog.has(it) == is_on_plate(:swap(it), recipe, order) }
  require is_from(book, recipe) and has_in_place_of(book, order, served, usual)
  require is_complete(recipe, order, terms) or is_under_way(recipe, order, terms)
  claim any it in in_dialog {
    book.entries.get(served)?.name == it.name
      and book.entries.get(usual)?.name == it.in_place_of
      and if is_complete(recipe, order, terms) { on_menu.has(it) }
  }

  a_change_is_a_swap(book, recipe, order, terms, served, usual)
}

// If an order on today's menu has a stand-in that may have an allergen that its ingredient hasn't,
// the owner is told of that swap and that dish. `warned` is what `new_allergens` is proved to
// return.
pub proof fn no_swap_brings_an_allergen_unsaid(
  book: Book,
  menu: Recipe,
  warned: NewAllergens,
  dish: Recipe,
  order: Order,
  served: Id,
  usual: Id,
  allergen: Allergen,
) {
  require has_good_stand_ins(book) and are_new_allergens(warned, menu.parts, book)
  require is_from(book, dish) and any section in menu.parts { section.parts.has(dish) }
  require is_complete(dish, order, book.today()) and has_in_place_of(book, order, served, usual)
  require is_unticked_food(book, served)
    or is_ticked(book, served, allergen) and not is_ticked(book, usual, allergen)
  claim any swap: Swap {
    swap.stand_in == served and swap.usual == usual and is_listed(warned, swap, dish.id)
  }

  a_change_is_a_swap(book, dish, order, book.today(), served, usual)
}

// The three above would hold if no stand-in were ever used. This says just when one is, and that
// it's free. `is_from` holds of each part in turn, so it goes for any depth.
pub proof fn only_fixed_parts_are_swapped(book: Book, recipe: Recipe, at: Size) {
  require is_sound(book) and is_from(book, recipe) and at < recipe.parts.size

  spec listed = book.entries[recipe.id].lines[at].part
  spec sold_out = book.today().sold_out
  spec part = recipe.parts[at]
  claim if recipe.kind is :set | :dish | :sauce
      and sold_out.has(listed)
      and book.entries[listed].stand_in is some(stand_in)
      and not sold_out.has(stand_in) {
    part.id == stand_in and part.price == 0 and part.swap is not none
  } else {
    part.id == listed and part.swap is none
  }
}
