import json
import ./book { menu_id }
import ./effects { effects }
import ./sample { sample_book }

fn named(book: Book, name: Str) -> Id {
  book.entries.keys().first_where(id => book.entry(id).name == name) else panic("no {name}")
}

fn part_names(book: Book, id: Id) -> List<Text> {
  book.entry(id).lines.map(line => book.entry(line.part).name)
}

test "a sauce can't be put inside one that it's made from" {
  var book = sample_book()
  loop_back = Edit.add_line(named(book, "Coconut milk"), named(book, "Peanut sauce"))
  expect apply(edit book, loop_back) fails Fault.contains_itself(_)
  expect book == sample_book()
}

test "only what nothing uses can be deleted, and never the menu itself" {
  var book = sample_book()
  (bass, steamed) = (named(book, "Sea bass"), named(book, "Lime sea bass"))
  expect apply(edit book, :delete(bass)) fails Fault.in_use("Lime sea bass")
  expect apply(edit book, :delete(menu_id)) fails Fault.unreadable

  apply(edit book, :remove_line(steamed, bass))
  apply(edit book, :delete(bass))
  expect apply(edit book, :rename(bass, "Bream")) fails Fault.gone

  // The next entry mustn't take the id of one that's still there.
  apply(edit book, :add_new(steamed, " Bream ", :ingredient(:seafood)))
  expect part_names(book, steamed) == ["Lemongrass", "Nam jim", "Bream"]
  expect book.entries.size == sample_book().entries.size
}

test "nothing can be added to an entry that another tab has just deleted" {
  var book = Book("Café")
  soup = book.add(Entry { name: "Soup", kind: :dish })
  apply(edit book, :delete(soup))

  // The new entry would get the soup's old id.
  expect apply(edit book, :add_new(soup, "Broth", :sauce)) fails Fault.gone
}

test "a line moves with its price" {
  var book = sample_book()
  rice = named(book, "Rice")
  apply(edit book, :move_line(rice, named(book, "Coconut rice"), named(book, "Jasmine rice")))
  apply(edit book, :move_line(rice, named(book, "Jasmine rice"), none))
  expect part_names(book, rice) == ["Coconut rice", "Sticky rice", "Jasmine rice"]
  expect book.entry(rice).lines.map(line => line.price) == [15, 0, 0]
}

test "after any edits, the book reads back and its menu can be worked out" (changes: List<Edit>) {
  var book = sample_book()
  for change in changes {
    _ = apply(edit book, change) catch _ { continue }
  }

  expect soundness.read(json.encode(book)) == book
  _ = effects(book.whole_menu(), book.today())
}
