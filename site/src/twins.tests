import json
import random
import test_tabs { css, open_tab, role }
import ./book { Entry, Line }
import ./driving { enter, named, open_entry, open_with }
import ./edits { Edit, apply }
import ./random_books { random_book }
import ./reading { printed }
import ./sample { sample_book }
import ./soundness

test "a dish can't take the name of another dish, or of a set" with test_tabs {
  tab = open_tab("/")
  open_entry(tab, ["Sweets section"])
  tab.type("Add", "spring  ROLLS")
  expect tab.texts(role(:option))
    == ["Spring rolls dish", "New ingredient “spring ROLLS”", "New sauce “spring ROLLS”"]
  tab.press("escape")

  open_entry(tab, ["Small plates section", "Satay ฿110"])
  enter(tab, "Name of the dish", "Hammock lunch")
  expect tab.is_visible("There's already a dish or a set called Hammock lunch.")
  expect tab.value("Name of the dish") == "Satay"
  enter(tab, "Name of the dish", "Chicken")
  expect tab.texts(css(".crumbs")) == ["Sabai Sabai › Small plates › Chicken"]
}

test "an older book's second Spring rolls gets a number, so the advice says which is safe"
    with test_tabs {
  var book = sample_book()
  lines: List<Line> = [Line { part: named(book, "Pork") }]
  twin = book.add(Entry { name: "Spring rolls", kind: :dish, lines })
  starter = named(book, "Starter")
  book.entry(starter).lines.push(Line { part: twin })
  tab = open_with(book)
  expect printed(tab, "Sunset for two", ".choice")[0]
    == "Starter pick 1 Satay · Spring rolls · Tom yum +30 · Spring rolls 2"
  advice = printed(tab, "Sunset for two", ".vegetarian")[0]
  expect advice.contains(" or Spring rolls.") and not advice.contains("Spring rolls 2")
}

const spellings: List<Text> = [
  "Hot pot",
  "HOT POT",
  " hot  pot",
  "Hot\u{200b} pot",
  "Hot pot 2",
  "hot pot  3",
  "Hot pot 2 2",
]

fn as_read(name: Str) -> Text {
  name.replace("\u{200b}", "").lower_ascii().words().list().join(" ")
}

fn expect_no_twins(book: Book) {
  entries = book.entries.values()
  sold = entries.filter(it => it.kind is :dish | :set).map(it => as_read(it.name))
  stocked = entries.filter(it => it.kind is :ingredient(_) | :sauce).map(it => as_read(it.name))
  expect Set.of(sold).size == sold.size and Set.of(stocked).size == stocked.size
}

test "no edit leaves two dishes or sets that read alike" (seed: u32) {
  var book = random_book(seed), rng = random.new(seed)
  for _ in 0..12 {
    (id, name) = (rng.below(book.entries.size), spellings[rng.below(spellings.size)])
    changes = [Edit.rename(id, name), :add_new(id, name, :dish), :add_new(id, name, :set)]
    _ = apply(edit book, changes[rng.below(3)]) catch _ { continue }
    expect_no_twins(book)
  }
}

test "a book with any twins opens without them, and with only its names changed" (seed: u32) {
  var book = random_book(seed), rng = random.new(seed)
  for _, edit entry in book.entries {
    if rng.below(2) == 0 { entry.name = spellings[rng.below(spellings.size)] }
  }

  opened = soundness.read(json.encode(book))
  expect_no_twins(opened)
  expect opened.entries.keys() == book.entries.keys()
  expect soundness.read(json.encode(opened)) == opened
  for id, entry in book.entries {
    expect Entry { ..opened.entry(id), name: entry.name } == entry
    expect as_read(opened.entry(id).name).starts_with(as_read(entry.name))
  }
}

// The newer an entry is, the lower its id, as can happen after a deletion.
fn opened_as(kind: Kind, names: [Str]) -> List<Text> {
  var book = Book("Café")
  for at, name in names { book.entries[100 - at] = Entry { name, kind } }
  opened = soundness.try_read(json.encode(book)) else return []
  opened.entries.values()[1..].map(entry => entry.name)
}

test opened_as {
  :dish, ["Roll", " ROLL", "Roll"]      => ["Roll", "ROLL 2", "Roll 3"]
  :set, ["Roll", "Roll", "roll  2"]     => ["Roll", "Roll 3", "roll 2"]
  :sauce, ["Fish  sauce", "Fish sauce"] => ["Fish sauce", "Fish sauce 2"]
  :section, ["Sweets ", "Sweets"]       => ["Sweets", "Sweets"]
  :dish, ["\u{200b}", "\u{ad}"]         => ["Unnamed dish", "Unnamed dish 2"]
}

test "everything is ready in a book from before there were drafts" {
  older = json.encode(sample_book()).replace(`,"is_ready":true`, "")
  expect not older.contains("is_ready") and soundness.read(older) == sample_book()
}

test "a name that was saved with two spaces is offered, and not made again" with test_tabs {
  var book = sample_book()
  sauce = named(book, "Fish sauce")
  book.entry(sauce).name = "Fish  sauce"
  tab = open_with(book)
  open_entry(tab, ["Small plates section", "Satay ฿110"])
  tab.type("Add", "FISH  sauce")
  expect tab.texts(role(:option))
    == ["Fish sauce ingredient", "New choice “FISH sauce”", "New dish “FISH sauce”"]
}
