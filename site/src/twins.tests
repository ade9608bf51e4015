import test_tabs { css, open_tab, role }
import ./book { Entry, Line }
import ./reading { enter, named, open_entry, open_with, printed }
import ./sample { sample_book }

test "a dish can't take the name of another dish, or of a set" with test_tabs {
  tab = open_tab("/")
  open_entry(tab, ["Sweets section"])
  tab.type("Add", "spring  ROLLS")
  expect tab.texts(role(:option))
    == ["Spring rolls dish", "New ingredient “spring ROLLS”", "New sauce “spring ROLLS”"]
  tab.press("escape")

  open_entry(tab, ["Small plates section", "Satay ฿110"])
  enter(tab, "Name of the dish", "Hammock lunch")
  expect tab.is_visible("There's already a dish or a set called Hammock lunch.")
  expect tab.value("Name of the dish") == "Satay"
  enter(tab, "Name of the dish", "Chicken")
  expect tab.texts(css(".crumbs")) == ["Sabai Sabai › Small plates › Chicken"]
}

test "an older book's second Spring rolls gets a number, so the advice says which is safe"
    with test_tabs {
  var book = sample_book()
  lines: List<Line> = [Line { part: named(book, "Pork") }]
  twin = book.add(Entry { name: "Spring rolls", kind: :dish, lines })
  starter = named(book, "Starter")
  book.entry(starter).lines.push(Line { part: twin })
  tab = open_with(book)
  expect printed(tab, "Sunset for two", ".choice")[0]
    == "Starter pick 1 Satay · Spring rolls · Tom yum +30 · Spring rolls 2"
  advice = printed(tab, "Sunset for two", ".vegetarian")[0]
  expect advice.contains(" or Spring rolls.") and not advice.contains("Spring rolls 2")
}
