// What must never happen to a guest or to the owner, stated from their side. These look at what's
// on the plate, and not at how the rules got it there.
import ./allergens { Allergen }
import ./book { Book, is_from }
import ./concerns { is_on_plate, some_order_has }
import ./labels { Labels, are_labels_for }
import ./needs { Needs }
import ./new_allergens { NewAllergens, are_new_allergens, is_listed }
import ./order { Order, is_complete }
import ./picking { is_under_way }
import ./recipe { Id, Recipe, Rule, Swap }
import ./soundness { has_good_stand_ins, is_sound }
import ./terms { Terms }

spec fn uses(order: Order, id: Id) -> Bool {
  order.id == id or any pick in order.picks { pick is some(part) and uses(part, id) }
}

spec fn may_have_animal(order: Order) -> Bool {
  order.kind is :ingredient(:meat | :seafood | :unchecked)
    or any pick in order.picks { pick is some(part) and may_have_animal(part) }
}

spec fn has_food(order: Order) -> Bool {
  order.kind is :ingredient(source) and source != :request
    or any pick in order.picks { pick is some(part) and has_food(part) }
}

spec fn has_mystery(order: Order) -> Bool {
  order.kind is :set | :dish | :sauce and not has_food(order)
    or any pick in order.picks { pick is some(part) and has_mystery(part) }
}

// Nobody is sold something that has run out, however deep in a sauce it is.
pub proof fn nothing_sold_out_is_served(recipe: Recipe, order: Order, terms: Terms, id: Id) {
  require is_complete(recipe, order, terms) and terms.sold_out.has(id)
  claim not uses(order, id)

  prove every i in 0..order.picks.size {
    not (order.picks[i] is some(pick) and uses(pick, id))
  } by {
    if order.picks[i] is some(pick) { nothing_sold_out_is_served(recipe.parts[i], pick, terms, id) }
  }
}

// Nobody is sold a dish or a set that the owner hasn't called ready, however deep it is.
pub proof fn no_draft_is_served(book: Book, recipe: Recipe, order: Order, terms: Terms, id: Id) {
  require is_from(book, recipe) and is_complete(recipe, order, terms)
  require book.entries.get(id) is some(entry) and entry.kind is :dish | :set and not entry.is_ready
  claim not uses(order, id)

  prove every i in 0..order.picks.size {
    not (order.picks[i] is some(pick) and uses(pick, id))
  } by {
    if order.picks[i] is some(pick) { no_draft_is_served(book, recipe.parts[i], pick, terms, id) }
  }
}

// A vegetarian or a vegan is never served meat, seafood or anything that hasn't been checked.
pub proof fn vegetarians_get_no_animal(recipe: Recipe, order: Order, terms: Terms) {
  require is_complete(recipe, order, terms) and (terms.needs.is_vegetarian or terms.needs.is_vegan)
  claim not may_have_animal(order)

  prove every i in 0..order.picks.size {
    not (order.picks[i] is some(pick) and may_have_animal(pick))
  } by {
    if order.picks[i] is some(pick) { vegetarians_get_no_animal(recipe.parts[i], pick, terms) }
  }
}

spec fn is_ticked(book: Book, id: Id, allergen: Allergen) -> Bool {
  book.entries.get(id) is some(entry)
    and entry.kind is :ingredient(_)
    and entry.allergens is some(ticks)
    and ticks.has(allergen)
}

spec fn is_unticked_food(book: Book, id: Id) -> Bool {
  book.entries.get(id) is some(entry)
    and entry.kind is :ingredient(source)
    and source != :request
    and entry.allergens is none
}

// By what the owner has put in the book, this ingredient could harm or offend the guest.
spec fn is_bad_for(needs: Needs, book: Book, id: Id) -> Bool {
  is_from_the_sea = is_ticked(book, id, :fish) or is_ticked(book, id, :shellfish)
  is_from_the_farm = is_ticked(book, id, :egg)
    or is_ticked(book, id, :dairy)
    or book.entries.get(id)?.kind == :ingredient(:egg_or_dairy)
  needs.is_vegetarian and is_from_the_sea
    or needs.is_vegan and (is_from_the_sea or is_from_the_farm)
    or any allergen in needs.avoided { is_ticked(book, id, allergen) or is_unticked_food(book, id) }
}

// A guest never gets what she avoids or what may have it, however deep in a sauce it is. Nor is it
// ever in an order that the dialog has half put together.
pub proof fn nothing_bad_for_her_is_served(
  book: Book,
  recipe: Recipe,
  order: Order,
  terms: Terms,
  id: Id,
) {
  require is_from(book, recipe) and is_bad_for(terms.needs, book, id)
  require is_complete(recipe, order, terms) or is_under_way(recipe, order, terms)
  claim not uses(order, id)

  prove every i in 0..order.picks.size {
    not (order.picks[i] is some(pick) and uses(pick, id))
  } by {
    if order.picks[i] is some(pick) {
      nothing_bad_for_her_is_served(book, recipe.parts[i], pick, terms, id)
    }
  }
}

// Whatever is ticked on anything in any order, the dish's labels give it. And if something in it
// has no tick, they say to ask. `given` is what `labels` is proved to return.
pub proof fn the_labels_hide_nothing(
  book: Book,
  recipe: Recipe,
  given: Labels,
  order: Order,
  terms: Terms,
  id: Id,
) {
  require is_from(book, recipe) and are_labels_for(given, recipe, terms)
  require is_complete(recipe, order, terms) and uses(order, id)
  claim every it: Allergen {
    if is_ticked(book, id, it) { given.contains.has(it) or given.depends.has(it) }
  }

  claim if is_unticked_food(book, id) { given.has_unknown }

  what_is_used_is_on_the_plate(book, recipe, order, terms, id)
}

proof fn what_is_used_is_on_the_plate(
  book: Book,
  recipe: Recipe,
  order: Order,
  terms: Terms,
  id: Id,
) {
  require is_from(book, recipe) and is_complete(recipe, order, terms) and uses(order, id)
  claim every it: Allergen {
    if is_ticked(book, id, it) { is_on_plate(:allergen(it), recipe, order) }
  }

  claim if is_unticked_food(book, id) { is_on_plate(:unknown, recipe, order) }

  if order.picks.find_where(it => it is some(pick) and uses(pick, id)) is some(at) {
    if order.picks[at] is some(pick) {
      what_is_used_is_on_the_plate(book, recipe.parts[at], pick, terms, id)
    }
  }
}

// Somewhere in the order, the book lists `usual` and the plate has `served` instead.
spec fn has_in_place_of(book: Book, order: Order, served: Id, usual: Id) -> Bool {
  entry = book.entries.get(order.id) else return false
  any i in 0..min(order.picks.size, entry.lines.size) {
    order.picks[i] is some(pick)
      and (served != usual and entry.lines[i].part == usual and pick.id == served
        or has_in_place_of(book, pick, served, usual))
  }
}

// Nothing ever takes a listed part's place but the stand-in that the owner named for it, and that
// only while it's in stock and the ingredient is sold out.
pub proof fn a_stand_in_is_only_for_a_shortage(
  book: Book,
  recipe: Recipe,
  order: Order,
  terms: Terms,
  served: Id,
  usual: Id,
) {
  require has_good_stand_ins(book) and is_from(book, recipe)
  require is_complete(recipe, order, terms) or is_under_way(recipe, order, terms)
  require has_in_place_of(book, order, served, usual)
  claim book.entries.get(usual) is some(entry) and entry.stand_in == served
  claim book.today().sold_out.has(usual) and not book.today().sold_out.has(served)

  a_change_is_a_swap(book, recipe, order, terms, served, usual)
}

// Whoever gets one is told, by both names. The two sets are what `swaps_on_menu` and
// `swaps_in_order` are proved to return. The dialog says so even of an order that's unfinished.
pub proof fn no_stand_in_goes_unsaid(
  book: Book,
  recipe: Recipe,
  order: Order,
  terms: Terms,
  on_menu: Set<Swap>,
  in_dialog: Set<Swap>,
  served: Id,
  usual: Id,
) {
  require every it: Swap { on_menu.has(it) == some_order_has(:swap(it), recipe, terms) }
  require every it: Swap { in_dialog.has(it) == is_on_plate(:swap(it), recipe, order) }
  require is_from(book, recipe) and has_in_place_of(book, order, served, usual)
  require is_complete(recipe, order, terms) or is_under_way(recipe, order, terms)
  claim any it in in_dialog {
    book.entries.get(served)?.name == it.name
      and book.entries.get(usual)?.name == it.in_place_of
      and if is_complete(recipe, order, terms) { on_menu.has(it) }
  }

  a_change_is_a_swap(book, recipe, order, terms, served, usual)
}

// If an order on today's menu has a stand-in that may have an allergen that its ingredient hasn't,
// the owner is told of that swap and that dish. `warned` is what `new_allergens` is proved to
// return.
pub proof fn no_swap_brings_an_allergen_unsaid(
  book: Book,
  menu: Recipe,
  warned: NewAllergens,
  dish: Recipe,
  order: Order,
  served: Id,
  usual: Id,
  allergen: Allergen,
) {
  require has_good_stand_ins(book) and are_new_allergens(warned, menu.parts, book)
  require is_from(book, dish) and any section in menu.parts { section.parts.has(dish) }
  require is_complete(dish, order, book.today()) and has_in_place_of(book, order, served, usual)
  require is_unticked_food(book, served)
    or is_ticked(book, served, allergen) and not is_ticked(book, usual, allergen)
  claim any swap: Swap {
    swap.stand_in == served and swap.usual == usual and is_listed(warned, swap, dish.id)
  }

  a_change_is_a_swap(book, dish, order, book.today(), served, usual)
}

proof fn a_change_is_a_swap(
  book: Book,
  recipe: Recipe,
  order: Order,
  terms: Terms,
  served: Id,
  usual: Id,
) {
  require is_from(book, recipe) and has_in_place_of(book, order, served, usual)
  require is_complete(recipe, order, terms) or is_under_way(recipe, order, terms)
  claim book.swap_for(usual) is some(swap)
    and swap.stand_in == served
    and is_on_plate(:swap(swap), recipe, order)

  prove every i in 0..order.picks.size {
    if order.picks[i] is some(pick) and has_in_place_of(book, pick, served, usual) {
      book.swap_for(usual) is some(swap)
        and swap.stand_in == served
        and is_on_plate(:swap(swap), recipe.parts[i], pick)
    }
  } by {
    if order.picks[i] is some(pick) and has_in_place_of(book, pick, served, usual) {
      a_change_is_a_swap(book, recipe.parts[i], pick, terms, served, usual)
    }
  }
}

// Those two would hold if no stand-in were ever used. This says just when one is, and that it's
// free. `is_from` holds of each part in turn, so it goes for any depth.
pub proof fn only_fixed_parts_are_swapped(book: Book, recipe: Recipe, at: Size) {
  require is_sound(book) and is_from(book, recipe) and at < recipe.parts.size

  spec listed = book.entries[recipe.id].lines[at].part
  spec sold_out = book.today().sold_out
  spec part = recipe.parts[at]
  claim if recipe.kind is :set | :dish | :sauce
      and sold_out.has(listed)
      and book.entries[listed].stand_in is some(stand_in)
      and not sold_out.has(stand_in) {
    part.id == stand_in and part.price == 0 and part.swap is not none
  } else {
    part.id == listed and part.swap is none
  }
}

// If a guest has any need, each set, dish and sauce on her plate has some listed food in it,
// whatever was picked.
pub proof fn careful_guests_get_no_mystery(recipe: Recipe, order: Order, terms: Terms) {
  require is_complete(recipe, order, terms) and terms.needs != Needs {}
  claim not has_mystery(order)
  claim if recipe.brings_food() { has_food(order) }

  prove every i in 0..order.picks.size {
    if order.picks[i] is some(pick) {
      not has_mystery(pick) and if recipe.parts[i].brings_food() { has_food(pick) }
    }
  } by {
    if order.picks[i] is some(pick) { careful_guests_get_no_mystery(recipe.parts[i], pick, terms) }
  }

  // Such a choice has more picks than it has options that aren't food.
  if recipe.is_choice() and recipe.brings_food() {
    prove any i in 0..order.picks.size { order.picks[i] is not none and recipe.parts[i].is_food() }
  }
}

// What lists nothing, or only optional extras, is never called vegetarian or free of an allergen.
pub proof fn the_unknown_meets_no_need(recipe: Recipe, order: Order, terms: Terms) {
  require recipe.kind is :set | :dish | :sauce and terms.needs != Needs {}
  require every part in recipe.parts { part.kind is :choice(Rule { least: 0, .. }) }
  claim not is_complete(recipe, order, terms)
}

// Only a choice leaves anything out, so a dish is never made vegetarian or kept on the menu by
// quietly dropping its sauce.
pub proof fn nothing_is_dropped(recipe: Recipe, order: Order, terms: Terms) {
  require is_complete(recipe, order, terms) and not recipe.is_choice()
  claim every pick in order.picks { pick is not none }
}

// An order stays good unless something that it uses runs out. So no sale is lost to an ingredient
// that the guest wasn't going to have. Restocking takes an order away only by ending a swap, which
// makes it another recipe.
pub proof fn only_its_own_ingredients_matter(
  recipe: Recipe,
  order: Order,
  before: Terms,
  after: Terms,
) {
  require is_complete(recipe, order, before) and before.needs == after.needs
  require every id in after.sold_out { not uses(order, id) }
  claim is_complete(recipe, order, after)

  prove every i in 0..order.picks.size {
    if order.picks[i] is some(pick) { is_complete(recipe.parts[i], pick, after) }
  } by {
    if order.picks[i] is some(pick) {
      only_its_own_ingredients_matter(recipe.parts[i], pick, before, after)
    }
  }
}

// A guest gets as many picks as the rule asks for, and no more than it allows.
pub proof fn rules_are_kept(recipe: Recipe, order: Order, terms: Terms) {
  require is_complete(recipe, order, terms)
  claim if recipe.kind is :choice(rule) {
    rule.least <= order.picks.count(pick => pick is not none) <= rule.most
  }
}

// The promises above would all hold if every order were refused. This one says that nothing else
// is asked of an order: it's ready and in stock, its rule is met, and it suits the guest.
pub proof fn filling_the_choices_is_enough(recipe: Recipe, order: Order, terms: Terms) {
  require (order.id, order.price, order.kind) == (recipe.id, recipe.price, recipe.kind)
  require order.name == recipe.name and order.picks.size == recipe.parts.size
  require not terms.sold_out.has(recipe.id) and not recipe.is_draft
  require every i in 0..order.picks.size {
    if order.picks[i] is some(pick) { is_complete(recipe.parts[i], pick, terms) }
  }

  require match recipe.kind {
    :choice(rule) => rule.least <= order.picks.count(pick => pick is not none) <= rule.most
    else => every pick in order.picks { pick is not none }
  }

  spec ticked = recipe.allergens else []

  require terms.needs == Needs {} or match recipe.kind {
    :ingredient(source) => if terms.needs.has_diet() {
      source is :plant | :egg_or_dairy | :request
        and not ticked.has(:fish)
        and not ticked.has(:shellfish)
    }
      and if terms.needs.is_vegan {
        source != :egg_or_dairy and not ticked.has(:egg) and not ticked.has(:dairy)
      }
      and every allergen in terms.needs.avoided {
        not ticked.has(allergen) and (recipe.allergens is not none or source == :request)
      }
    :choice(_) => true
    else => any part in recipe.parts {
      if part.kind is :choice(rule) {
        part.parts.count(it => it.kind is :choice(_) | :ingredient(:request)) < rule.least
      } else {
        part.kind != :ingredient(:request)
      }
    }
  }

  claim is_complete(recipe, order, terms)
}
