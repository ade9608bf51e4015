import ./book { Line }
import ./model { every_plate }
import ./order { Order }
import ./random_books { random_book }
import ./recipe { Id, Recipe }

// The names of an order's picks that can't be had today, leaving out any that are inside those.
fn missed(order: Order, on_today: Set<Id>) -> List<Text> {
  order.picks
    .filter_map(pick => pick)
    .flat_map(part => if on_today.has(part.id) { missed(part, on_today) } else { [part.name] })
}

// It has no order even with a full pantry, and a draft is among the causes.
fn is_unfinished(recipe: Recipe) -> Bool {
  every_plate(recipe, Set()).is_empty()
    and (recipe.is_draft or recipe.parts.any(part => is_unfinished(part)))
}

test "a dish is reported exactly when it has lost an order, with each option that has gone" (
  seed: u32,
) {
  book = random_book(seed)
  today = book.today()
  on_today = Set.of(book.entries.keys().filter(id => {
    book.entry(id).kind is not (:menu | :section)
      and not every_plate(book.write_out(Line { part: id }), today.sold_out).is_empty()
  }))

  for dish in book.whole_menu().parts.flat_map(section => section.parts) {
    found = effects_on(dish, book.restocked(), today)
    if is_unfinished(dish) {
      expect found.is_empty()
      continue
    }

    if not on_today.has(dish.id) {
      expect found.map(effect => effect.outcome) == [:off]
      continue
    }

    usual = every_plate(dish, Set())
    expect found.is_empty() == (every_plate(dish, today.sold_out).size == usual.size)

    detail = found.first_where(effect => effect.outcome == :fewer_options)?.detail else "No ."
    named = detail[3..detail.size - 1].replace(" or ", " ").replace(",", "")
    expect Set.of(named.words().list().map(word => "{word}"))
      == Set.of(usual.flat_map(plate => missed(plate.order, on_today)))
  }
}
