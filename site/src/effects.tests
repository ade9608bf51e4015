import ./book { Line }
import ./model { Plate, every_plate, kitchen_menu }
import ./order { Order }
import ./random_books { book_with_stand_ins, random_book }
import ./recipe { Id, Recipe }

// The names of an order's picks that can't be had today, leaving out any that are inside those.
fn missed(order: Order, on_today: Set<Id>) -> List<Text> {
  order.picks
    .filter_map(pick => pick)
    .flat_map(part => if on_today.has(part.id) { missed(part, on_today) } else { [part.name] })
}

// It has no order even with a full pantry, and a draft is among the causes.
fn is_unfinished(recipe: Recipe) -> Bool {
  every_plate(recipe, Set()).is_empty()
    and (recipe.is_draft or recipe.parts.any(part => is_unfinished(part)))
}

test "a dish is reported exactly when it has lost an order, with each option that has gone" (
  seed: u32,
) {
  book = random_book(seed)
  today = book.today()
  on_today = Set.of(book.entries.keys().filter(id => {
    book.entry(id).kind is not (:menu | :section)
      and not every_plate(book.write_out(Line { part: id }), today.sold_out).is_empty()
  }))

  for dish in book.whole_menu().parts.flat_map(section => section.parts) {
    found = effects_on(dish, book.restocked(), today)
    if is_unfinished(dish) {
      expect found.is_empty()
      continue
    }

    if not on_today.has(dish.id) {
      expect found.map(effect => effect.outcome) == [:off]
      continue
    }

    usual = every_plate(dish, Set())
    expect found.is_empty() == (every_plate(dish, today.sold_out).size == usual.size)

    detail = found.first_where(effect => effect.outcome == :fewer_options)?.detail else "No ."
    named = detail[3..detail.size - 1].replace(" or ", " ").replace(",", "")
    expect Set.of(named.words().list().map(word => "{word}"))
      == Set.of(usual.flat_map(plate => missed(plate.order, on_today)))
  }
}

fn start(plates: [Plate]) -> Int? { plates.map(plate => plate.price).min() }

fn vegetarian_start(plates: [Plate]) -> Int? { start(plates.filter(plate => plate.is_vegetarian)) }

fn has_risen(usual: Int?, today: Int?) -> Bool {
  usual is some(was) and today is some(now) and now > was
}

test "with stand-ins, a dish is reported for just what it has lost of its usual orders" (
  seed: u32,
) {
  book = book_with_stand_ins(seed)
  listed = kitchen_menu(book, with_stand_ins: false).parts.flat_map(section => section.parts)
  for at, dish in kitchen_menu(book).parts.flat_map(section => section.parts) {
    if is_unfinished(dish) { continue }

    (usual, today) = (every_plate(listed[at], Set()), every_plate(dish, book.today().sold_out))
    found = effects_on(dish, book.restocked(), book.today()).map(effect => effect.outcome)
    expect found == Outcome.all.filter(outcome => match outcome {
      :off => today.is_empty()
      :dearer => has_risen(start(usual), start(today))
        or has_risen(vegetarian_start(usual), vegetarian_start(today))
      :not_vegetarian => not today.is_empty()
        and vegetarian_start(usual) is not none
        and vegetarian_start(today) is none
      :fewer_options => 0 < today.size < usual.size
    })
  }
}
