// An older book, or a file, may have names that couldn't be typed in today.
import unicode
import ./book { Book }
import ./kinds { is_dish_or_set, is_in_pantry, noun }
import ./names { Numberer, tidy }
import ./recipe { Kind }

pub fn mend_names(edit book: Book) {
  for _, edit entry in book.entries {
    // A blank name was never saved, but one that had only invisible characters could be.
    if unicode.trim(entry.name).is_empty() { continue }
    entry.name = tidy(entry.name)
    if entry.name.is_empty() { entry.name = "Unnamed {noun(entry.kind)}" }
  }

  number_twins(edit book, is_in_pantry)
  number_twins(edit book, is_dish_or_set)
}

// The oldest keeps its name. That goes by the order of the entries, since an id may be used again.
fn number_twins(edit book: Book, is_in_group: fn(Kind) -> Bool) {
  ids = book.entries.keys().filter(id => is_in_group(book.entry(id).kind))
  var numberer = Numberer(ids.map(id => book.entry(id).name), first: 2), seen = Set<Text>()
  for id in ids {
    edit entry = book.entry(id)
    if not seen.add(unicode.name_key(entry.name)) { entry.name = numberer.number(entry.name) }
  }
}
