import ./book { Line }
import ./recipe { Kind }

fn add(edit book: Book, name: Str, kind: Kind, parts: [Id]) -> Id {
  book.add(Entry { name, kind, lines: parts.map(part => Line { part }) })
}

test "a loop is refused, even among sauces that no dish uses" {
  var book = Book("Café")
  paste = add(edit book, "Paste", :sauce, [])
  broth = add(edit book, "Broth", :sauce, [paste])
  check(book)
  book.entry(paste).lines.push(Line { part: broth })
  expect check(book) fails Fault.contains_itself("Paste")
}

test "the pantry can't have a name twice, however it's typed, but a dish may share it" {
  var book = Book("Café")
  _ = add(edit book, "Squid", :ingredient(:seafood), [])
  _ = add(edit book, "Squid", :dish, [])
  check(book)
  _ = add(edit book, "SQUID", :sauce, [])
  expect check(book) fails Fault.same_name("SQUID")
}

test "a line has to name something that exists, belongs there and isn't there already" {
  var book = Book("Café")
  lime = add(edit book, "Lime", :ingredient(:plant), [])
  soup = add(edit book, "Soup", :dish, [lime, lime])
  expect check(book) fails Fault.listed_twice("Lime", "Soup")
  book.entry(soup).lines = [Line { part: 99 }]
  expect check(book) fails Fault.unreadable
  book.entry(soup).lines = [Line { part: menu_id }]
  expect check(book) fails Fault.misplaced("Café", "Soup")
}

test "a small book that doubles at each level is refused" {
  var book = Book("Café"), level = List<Id>()
  for i in 0..20 {
    level = [add(edit book, "A{i}", :sauce, level), add(edit book, "B{i}", :sauce, level)]
  }

  expect check(book) fails Fault.too_large
}

test "a long chain is refused" {
  var book = Book("Café"), inner = List<Id>()
  for i in 0..24 { inner = [add(edit book, "Sauce {i}", :sauce, inner)] }
  check(book)
  _ = add(edit book, "One more", :sauce, inner)
  expect check(book) fails Fault.too_large
}

test "a book reads back, and other text doesn't" {
  expect read(json.encode(Book("Café"))) == Book("Café")
  expect read(json.encode(Book(" "))) fails Fault.blank_name
  expect read(each("", "[]", `{"entries":[]}`)) fails Fault.unreadable
}
