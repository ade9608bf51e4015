import test_tabs { css }
import ./book { Entry, Line }
import ./driving { named, open_with, toggle }
import ./fixtures { choice, dish, food }
import ./reading { printed }
import ./sample { sample_book }

test "two choices called Side are numbered alike on both menus, in the advice and in the dialog"
    with test_tabs {
  var book = sample_book()
  for id in [named(book, "Wok sauce"), named(book, "Rice")] { book.entry(id).name = "Side" }
  tab = open_with(book)
  rices = "Side 2 pick 1 Jasmine rice · Sticky rice · Coconut rice +15"
  expect printed(tab, "Pad kra pao", ".choice")[1..3]
    == ["Side 1 pick 1 Oyster sauce · Soy sauce", rices]
  expect printed(tab, "Pad kra pao", ".vegetarian")
    == ["Vegetarian from ฿100. Protein: Tofu. Side 1: Soy sauce."]
  expect printed(tab, "Green curry", ".choice b") == ["Protein", "Curry paste", "Side"]
  tab.click("Pad kra pao")
  expect tab.texts(css("legend"))[1..3] == ["Side 1 pick 1", "Side 2 pick 1"]
  tab.click("Close")
  tab.click("Vegetarian menu")
  expect printed(tab, "Pad kra pao", ".choice")[1..3] == ["Side 1 pick 1 Soy sauce", rices]
}

test "two options called Tofu keep their numbers when only one of them is on offer" with test_tabs {
  var book = sample_book()
  lines: List<Line> = [Line { part: named(book, "Pork") }]
  stuffed = book.add(Entry { name: "Tofu", kind: :dish, lines })
  stick = named(book, "On the stick")
  book.entry(stick).lines.insert(0, Line { part: stuffed })
  tab = open_with(book)
  expect printed(tab, "Satay", ":is(.choice, .vegetarian)") == [
    "On the stick pick 1 Tofu 1 · Chicken · Tofu 2",
    "Vegetarian from ฿110. On the stick: Tofu 2.",
  ]
  toggle(tab, ["Pork"])
  tab.click("Vegetarian menu")
  expect printed(tab, "Satay", ".choice") == ["On the stick pick 1 Tofu 2"]
  tab.click("Satay")
  expect tab.texts(css(".answer .name")) == ["Tofu 1", "Chicken", "Tofu 2"]
  expect tab.texts(css(".receipt li")) == ["Satay ฿110", "Tofu 2"]
}

fn as_options(names: [Text]) -> List<Text> {
  numbered(choice("Side", 1, 1, names.map(name => food(name, :plant)))).parts.map(it => it.name)
}

test "case doesn't tell two names apart, and a number that's in use is passed over" {
  expect as_options(["Rice", "Taro", "RICE", "Rice 2"]) == ["Rice 1", "Taro", "RICE 3", "Rice 2"]
}

test "no two options read alike, and only twins are renamed" (rolls: List<u8>) {
  pool: List<Text> = ["A", "a", "A 1", "A 2", "a 1 1", "B"]
  names = rolls.map(roll => "{pool[roll % pool.size]}")
  shown = as_options(names)
  expect Set.of(shown.map(name => name.lower_ascii())).size == names.size
  for at, name in names {
    expect (shown[at] == name) == (names.count(it => it.equals_no_case_ascii(name)) == 1)
  }
}

test "a draft gives no number to the option that it's named after" {
  draft = Recipe { ..dish("Tofu", 0, []), id: 1, is_draft: true }
  side = choice("Side", 1, 1, [draft, food("Tofu", :plant)])
  expect numbered(side) == side
}
