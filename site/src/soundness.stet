// Checks that a book makes sense. Every edit, every opened file and whatever was saved has to pass.
import json
import unicode
import ./book { Book, Entry, menu_id }
import ./kinds { can_hold, charges_for_parts, is_in_pantry }
import ./recipe { Id }

// A few entries that each use the next one twice would take for ever to write out.
const max_levels = 24
const max_written_parts = 100_000

pub type Fault =
  | unreadable
  | gone
  | in_use(by: Text)
  | blank_name
  | same_name(Text)
  | listed_twice(part: Text, outer: Text)
  | misplaced(part: Text, outer: Text)
  | contains_itself(Text)
  | too_large

pub fn Fault.message(self) -> Text {
  match self {
    :unreadable => "That isn't a recipe book from this page."
    :gone => "That has been deleted."
    :in_use(user) => "Take it out of {user} before you delete it."
    :blank_name => "Everything needs a name."
    :same_name(name) => "The pantry already has {name}."
    :listed_twice(part, outer) => "{outer} already has {part}."
    :misplaced(part, outer) => "{part} can't go in {outer}."
    :contains_itself(name) => "{name} would end up inside itself."
    :too_large => "That would make the menu too large or too deeply nested to work out."
  }
}

pub fn check(book: Book) fails Fault {
  if book.entries.get(menu_id)?.kind != :menu { fail Fault.unreadable }
  check_names(book)
  for _, entry in book.entries { check_lines(book, entry) }

  var path = List<Id>(), parts = 0
  for id, _ in book.entries { walk(book, id, edit path, edit parts) }
}

pub fn read(text: Str) -> Book fails Fault {
  book = json.try_decode<Book>(text) else fail Fault.unreadable
  check(book)
  book
}

pub fn try_read(text: Str) -> Book? {
  read(text) catch _ { return none }
}

// With two entries for squid, the owner could mark one as sold out and go on selling the other.
fn check_names(book: Book) fails Fault {
  var in_pantry = Set<Text>()
  for _, entry in book.entries {
    if unicode.trim(entry.name).is_empty() { fail Fault.blank_name }
    if not is_in_pantry(entry.kind) { continue }

    key = unicode.name_key(entry.name)
    if in_pantry.has(key) { fail Fault.same_name(entry.name) }
    in_pantry.add(key)
  }
}

fn check_lines(book: Book, entry: Entry) fails Fault {
  var seen = Set<Id>()
  for line in entry.lines {
    part = book.entries.get(line.part) else fail Fault.unreadable
    if line.price > 0 and not charges_for_parts(entry.kind) { fail Fault.unreadable }
    if not can_hold(entry.kind, part.kind) { fail Fault.misplaced(part.name, entry.name) }
    if seen.has(line.part) { fail Fault.listed_twice(part.name, entry.name) }
    seen.add(line.part)
  }
}

fn walk(book: Book, id: Id, edit path: List<Id>, edit parts: Int) fails Fault {
  if path.has(id) { fail Fault.contains_itself(book.entry(id).name) }
  parts += 1
  if path.size >= max_levels or parts > max_written_parts { fail Fault.too_large }

  path.push(id)
  for line in book.entry(id).lines { walk(book, line.part, edit path, edit parts) }
  _ = path.pop()
}
