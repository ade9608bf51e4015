import ./model { every_plate, kitchen_menu, random_needs }
import ./random_books { book_with_stand_ins }

test "the swaps match a list of every order" (seed: u32) {
  book = book_with_stand_ins(seed)
  expect book.whole_menu() == kitchen_menu(book)
  for dish in book.whole_menu().parts.flat_map(section => section.parts) {
    for terms in [book.today(), Terms { ..book.today(), needs: random_needs(seed) }] {
      plates = every_plate(dish, terms.sold_out).filter(plate => plate.suits(terms.needs))
      expect swaps_on_menu(dish, terms) == Set.of(plates.flat_map(plate => plate.swaps))
      for plate in plates {
        expect swaps_in_order(dish, plate.order) == Set.of(plate.swaps)
      }
    }
  }
}
