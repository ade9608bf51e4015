import ./book { menu_id }
import ./sample { sample_book }

fn offered(outer: Str, typed: Str) -> List<Text> {
  book = sample_book()
  id = book.entries.keys().first_where(it => book.entry(it).name == outer) else menu_id
  suggestions(book, id, typed).map(it => it.label)
}

test "an exact name comes first, and what the dish has already is left out" {
  expect offered("Spring rolls", "rice")[..3] == ["Rice", "Coconut rice", "Jasmine rice"]
  expect not offered("Spring rolls", "rice").has("Rice noodles")
}

test "only what fits is offered as new" {
  expect offered("Sabai Sabai", "Breakfast") == ["New section"]
  expect offered("Protein", "Duck") == ["New ingredient", "New sauce", "New dish"]
  expect offered("Protein", " egg ") == ["Egg", "New dish"]
  expect offered("Sabai Sabai", " ").is_empty()
}
