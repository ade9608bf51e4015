import test_tabs { css }
import ./book { Entry, Line }
import ./reading { named, open_with, printed, toggle }
import ./sample { sample_book }

test "two choices called Side are numbered alike on both menus, in the advice and in the dialog"
    with test_tabs {
  var book = sample_book()
  for id in [named(book, "Wok sauce"), named(book, "Rice")] { book.entry(id).name = "Side" }
  tab = open_with(book)
  rices = "Side 2 pick 1 Jasmine rice · Sticky rice · Coconut rice +15"
  expect printed(tab, "Pad kra pao", ".choice")[1..3]
    == ["Side 1 pick 1 Oyster sauce · Soy sauce", rices]
  expect printed(tab, "Pad kra pao", ".vegetarian")
    == ["Vegetarian from ฿100. Protein: Tofu. Side 1: Soy sauce."]
  expect printed(tab, "Green curry", ".choice b") == ["Protein", "Curry paste", "Side"]
  tab.click("Pad kra pao")
  expect tab.texts(css("legend"))[1..3] == ["Side 1 pick 1", "Side 2 pick 1"]
  tab.click("Close")
  tab.click("Vegetarian menu")
  expect printed(tab, "Pad kra pao", ".choice")[1..3] == ["Side 1 pick 1 Soy sauce", rices]
}

test "two options called Tofu keep their numbers when only one of them is on offer" with test_tabs {
  var book = sample_book()
  lines: List<Line> = [Line { part: named(book, "Pork") }]
  stuffed = book.add(Entry { name: "Tofu", kind: :dish, lines })
  stick = named(book, "On the stick")
  book.entry(stick).lines.insert(0, Line { part: stuffed })
  tab = open_with(book)
  expect printed(tab, "Satay", ":is(.choice, .vegetarian)") == [
    "On the stick pick 1 Tofu 1 · Chicken · Tofu 2",
    "Vegetarian from ฿110. On the stick: Tofu 2.",
  ]
  toggle(tab, ["Pork"])
  tab.click("Vegetarian menu")
  expect printed(tab, "Satay", ".choice") == ["On the stick pick 1 Tofu 2"]
  tab.click("Satay")
  expect tab.texts(css(".answer .name")) == ["Tofu 1", "Chicken", "Tofu 2"]
  expect tab.texts(css(".receipt li")) == ["Satay ฿110", "Tofu 2"]
}
