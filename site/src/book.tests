test "a shared sauce is written out wherever it's used, at each place's price" {
  var book = Book("Café")
  lime = book.add(Entry { name: "Lime", kind: :ingredient(:plant) })
  dip = book.add(Entry { name: "Dip", kind: :sauce, lines: [Line { part: lime }] })
  fish = book.add(Entry { name: "Fish", kind: :dish, lines: [Line { part: dip }] })
  lines: List<Line> = [Line { part: fish, price: 90 }, Line { part: dip, price: 15 }]
  mains = book.add(Entry { name: "Mains", kind: :section, lines })
  book.entry(menu_id).lines.push(Line { part: mains })

  section = book.whole_menu().parts[0]
  expect section.parts.map(part => "{part.name} {part.price}") == ["Fish 90", "Dip 15"]
  expect section.parts[0].parts[0] == Recipe { ..section.parts[1], price: 0 }
  expect book.users(dip) == [fish, mains]
}

test "only food runs out" {
  var book = Book("Café")
  lime = book.add(Entry { name: "Lime", kind: :ingredient(:plant), is_sold_out: true })
  _ = book.add(Entry { name: "Mains", kind: :section, is_sold_out: true })
  expect book.today().sold_out == Set.of([lime])
}
