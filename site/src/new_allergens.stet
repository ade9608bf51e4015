// The swaps that bring an allergen onto today's menu, which a full pantry's menu doesn't warn of.
import ./allergens { Allergen, Ticks, has_tick, says_none }
import ./book { Book }
import ./concerns { some_order_has }
import ./recipe { Id, Recipe, Swap }
import ./swaps { swaps_on_menu }
import ./wording { allergen_list }

fn ticks_of(book: Book, id: Id) -> Ticks { try book.entries.get(id)?.allergens }

// Gives the stand-in's ticks that its ingredient hasn't, or none if the stand-in is unknown.
fn brought_by(swap: Swap, book: Book) -> Ticks {
  claim (result is none) == (ticks_of(book, swap.stand_in) is none)
  claim every it: Allergen {
    has_tick(result, it)
      == (has_tick(ticks_of(book, swap.stand_in), it)
        and not has_tick(ticks_of(book, swap.usual), it))
  }

  ticked = try ticks_of(book, swap.stand_in)
  Allergen.all.filter(it => ticked.has(it) and not has_tick(ticks_of(book, swap.usual), it))
}

pub fn what_it_brings(swap: Swap, book: Book) -> Text {
  subject = "{swap.name} in place of {swap.in_place_of}"
  brought = brought_by(swap, book) else return "{subject} may bring any allergen"
  "{subject} brings {allergen_list(brought)}"
}

// Each swap has the names of the dishes that print it, by their ids.
pub type NewAllergens = Map<Swap, Map<Id, Text>>

pub spec fn is_listed(found: NewAllergens, swap: Swap, id: Id) -> Bool {
  found.get(swap) is some(dishes) and dishes.has(id)
}

// One of these dishes has that id and an order with that swap, which brings something.
spec fn is_due(dishes: [Recipe], swap: Swap, id: Id, book: Book) -> Bool {
  not says_none(brought_by(swap, book)) and any dish in dishes {
    dish.id == id and some_order_has(:swap(swap), dish, book.today())
  }
}

pub spec fn are_new_allergens(found: NewAllergens, sections: [Recipe], book: Book) -> Bool {
  every swap: Swap, id: Id {
    is_listed(found, swap, id) == any section in sections { is_due(section.parts, swap, id, book) }
  }
}

// `menu` is the book's, as it's made today. Swaps and dishes come in its order.
pub fn new_allergens(menu: Recipe, book: Book) -> NewAllergens {
  claim are_new_allergens(result, menu.parts, book)

  var found = Map<Swap, Map<Id, Text>>()
  today = book.today()
  for section in menu.parts {
    spec earlier = found
    for at, dish in section.parts {
      invariant every swap: Swap, id: Id {
        is_listed(found, swap, id)
          == (is_listed(earlier, swap, id) or is_due(section.parts[..at], swap, id, book))
      }

      add_dish(dish, swaps_on_menu(dish, today), book, edit found)
    }
  }

  found
}

fn add_dish(dish: Recipe, swaps: Set<Swap>, book: Book, edit found: NewAllergens) {
  claim every it: Swap, id: Id {
    is_listed(found, it, id)
      == (is_listed(old found, it, id)
        or id == dish.id and swaps.has(it) and not says_none(brought_by(it, book)))
  }

  for swap in swaps {
    invariant every it: Swap, id: Id {
      is_listed(found, it, id)
        == (is_listed(old found, it, id)
          or id == dish.id
            and swaps.has(it)
            and not _rest.has(it)
            and not says_none(brought_by(it, book)))
    }

    if not says_none(brought_by(swap, book)) {
      found.get_or_insert(swap, Map())[dish.id] = dish.name
    }
  }
}

pub fn count_dishes(found: NewAllergens) -> Size {
  Set.of(found.values().flat_map(dishes => dishes.keys())).size
}
