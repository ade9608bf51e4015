import ./kinds { noun }
import ./recipe { Kind, Rule }

fn add(edit book: Book, name: Str, kind: Kind, parts: [Id]) -> Id {
  book.add(Entry { name, kind, lines: parts.map(part => Line { part }) })
}

test "a loop is refused, even among sauces that no dish uses" {
  var book = Book("Café")
  paste = add(edit book, "Paste", :sauce, [])
  broth = add(edit book, "Broth", :sauce, [paste])
  check(book)
  book.entry(paste).lines.push(Line { part: broth })
  expect check(book) fails Fault.contains_itself("Paste")
}

test "the pantry can't have a name twice, however it's typed, but a dish may share it" {
  var book = Book("Café")
  _ = add(edit book, "Squid", :ingredient(:seafood), [])
  _ = add(edit book, "Squid", :dish, [])
  check(book)
  _ = add(edit book, "SQUID", :sauce, [])
  expect check(book) fails Fault.same_name("SQUID")
}

test "a line has to name something that exists, belongs there and isn't there already" {
  var book = Book("Café")
  lime = add(edit book, "Lime", :ingredient(:plant), [])
  soup = add(edit book, "Soup", :dish, [lime, lime])
  expect check(book) fails Fault.listed_twice("Lime", "Soup")
  book.entry(soup).lines = [Line { part: 99 }]
  expect check(book) fails Fault.unreadable
  book.entry(soup).lines = [Line { part: menu_id }]
  expect check(book) fails Fault.misplaced("Café", "Soup")
}

test "a file whose stand-in isn't in it is refused" {
  var book = Book("Café")
  _ = book.add(Entry { name: "Lime", kind: :ingredient(:plant), stand_in: 99 })
  expect read(json.encode(book)) fails Fault.unreadable
}

test "a small book that doubles at each level is refused" {
  var book = Book("Café"), level = List<Id>()
  for i in 0..20 {
    level = [add(edit book, "A{i}", :sauce, level), add(edit book, "B{i}", :sauce, level)]
  }

  expect check(book) fails Fault.too_large
}

test "a long chain is refused" {
  var book = Book("Café"), inner = List<Id>()
  for i in 0..24 { inner = [add(edit book, "Sauce {i}", :sauce, inner)] }
  check(book)
  _ = add(edit book, "One more", :sauce, inner)
  expect check(book) fails Fault.too_large
}

test "a book reads back, and other text doesn't" {
  expect read(json.encode(Book("Café"))) == Book("Café")
  expect read(json.encode(Book(" "))) fails Fault.blank_name
  expect read(each("", "[]", `{"entries":[]}`)) fails Fault.unreadable
}

// The menu prints a price for nothing else, so a guest would have no warning of one.
test "only a section or a choice can put a price on a line" {
  var book = Book("Café")
  lime = add(edit book, "Lime", :ingredient(:plant), [])
  outer = add(edit book, "Soup", each(Kind.set, Kind.dish, Kind.sauce), [lime])
  book.entry(outer).lines[0].price = 1
  expect check(book) fails Fault.unreadable
  book.entry(outer).kind = each(Kind.section, Kind.choice(Rule { least: 1, most: 1 }))
  check(book)
}

// The claims share `can_hold` with the check, so this says what it should be.
test "each kind of entry holds just the kinds that belong in it" {
  kinds: List<Kind> = [
    :menu,
    :section,
    :set,
    :dish,
    :sauce,
    :choice(Rule { least: 1, most: 1 }),
    :ingredient(:plant),
  ]
  held = kinds.map(
    outer => "{noun(outer)}: {kinds.filter(inner => can_hold(outer, inner)).map(it => "{noun(it)}").join(" ")}"
  )
  expect held == [
    "menu: section",
    "section: set dish sauce ingredient",
    "set: dish sauce choice ingredient",
    "dish: dish sauce choice ingredient",
    "sauce: sauce choice ingredient",
    "choice: dish sauce ingredient",
    "ingredient: ",
  ]
}
