import json
import ./book { Entry, menu_id }
import ./edits { apply }
import ./random_books { random_book }
import ./sample { sample_book }
import ./soundness { Fault }

fn offered(outer: Str, typed: Str) -> List<Text> {
  book = sample_book()
  id = book.entries.keys().first_where(it => book.entry(it).name == outer) else menu_id
  suggestions(book, id, typed).map(it => it.label)
}

test "an exact name comes first, and what the dish has already is left out" {
  expect offered("Spring rolls", "rice")[..3] == ["Rice", "Coconut rice", "Jasmine rice"]
  expect not offered("Spring rolls", "rice").has("Rice noodles")
}

test "only what fits is offered as new" {
  expect offered("Sabai Sabai", "Breakfast") == ["New section"]
  expect offered("Protein", "Duck") == ["New ingredient", "New sauce", "New dish"]
  expect offered("Protein", " egg ") == ["Egg", "New dish"]
  expect offered("Sabai Sabai", " ").is_empty()
}

// Enter takes the first suggestion.
fn expect_no_repeats(book: Book) {
  for outer, holder in book.entries {
    for line in holder.lines {
      name = book.entry(line.part).name
      first = suggestions(book, outer, " {name.upper_ascii()}")[0]
      var after = copy book
      expect apply(edit after, first.change) fails Fault.listed_twice(name, holder.name)
    }
  }
}

test "typing any name again in the sample adds nothing, and says why" {
  expect_no_repeats(sample_book())
}

test "typing any name again adds nothing, even if other entries have that name too" (seed: u32) {
  var book = random_book(seed)
  for at, id in book.entries.keys().filter(it => book.entry(it).kind is :dish | :set) {
    book.entry(id).name = "ingredient{1 + at}"
  }

  expect_no_repeats(book)
}

test "a name that was saved with a stray space is still found" {
  var book = Book("Café")
  sauce = book.add(Entry { name: "Fish  sauce", kind: :ingredient(:seafood) })
  broth = book.add(Entry { name: "Broth", kind: :sauce })
  opened = soundness.read(json.encode(book))
  expect suggestions(opened, broth, "fish sauce").map(it => it.change)
    == [:add_line(broth, sauce), :add_new(broth, "fish sauce", :choice(Rule { least: 1, most: 1 }))]
}
