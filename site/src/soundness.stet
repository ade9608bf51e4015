// Checks that a book makes sense. Every edit, every opened file and whatever was saved has to pass.
import json
import unicode
import ./book { Book, Entry, Line, menu_id }
import ./kinds {
  can_be_swapped, can_hold, charges_for_parts, is_dish_or_set, is_in_pantry, need_different_names,
}
import ./recipe { Id }
import ./twins { mend_names }

part proofs/soundness

// A few entries that each use the next one twice would take for ever to write out.
const max_levels = 24
const max_written_parts = 100_000

pub type Fault =
  | unreadable
  | gone
  | in_use(by: Text)
  | stands_in(ingredient: Text)
  | blank_name
  | same_name(Text)
  | same_dish_name(Text)
  | listed_twice(part: Text, outer: Text)
  | misplaced(part: Text, outer: Text)
  | bad_stand_in(stand_in: Text, ingredient: Text)
  | contains_itself(Text)
  | too_large

pub fn Fault.message(self) -> Text {
  match self {
    :unreadable => "That isn't a recipe book from this page."
    :gone => "That has been deleted."
    :in_use(user) => "Take it out of {user} before you delete it."
    :stands_in(ingredient) => "It's the stand-in for {ingredient}, so it can't be deleted."
    :blank_name => "Everything needs a name."
    :same_name(name) => "The pantry already has {name}."
    :same_dish_name(name) => "There's already a dish or a set called {name}."
    :listed_twice(part, outer) => "{outer} already has {part}."
    :misplaced(part, outer) => "{part} can't go in {outer}."
    :bad_stand_in(stand_in, ingredient) => "{stand_in} can only stand in for {ingredient} if both are ingredients, and neither is a request."
    :contains_itself(name) => "{name} would end up inside itself."
    :too_large => "That would make the menu too large or too deeply nested to work out."
  }
}

// The book has its menu, good names, lines and stand-ins, no loops, and a size that can be worked
// out.
pub spec fn is_sound(book: Book) -> Bool {
  book.entries.get(menu_id)?.kind == :menu
    and has_good_names(book)
    and every _, entry in book.entries { has_good_lines(book, entry) }
    and has_good_stand_ins(book)
    and every id, _ in book.entries { fits(book, id, 24) }
    and book.entries.keys().sum(id => count_parts(book, id, 24)) <= 100_000
}

pub spec fn has_good_names(book: Book) -> Bool {
  every id, entry in book.entries {
    not unicode.trim(entry.name).is_empty()
      and every other_id, other in book.entries { other_id == id or are_told_apart(entry, other) }
  }
}

pub spec fn are_told_apart(a: Entry, b: Entry) -> Bool {
  if need_different_names(a.kind, b.kind) {
    if unicode.name_key(a.name) returns key {
      if unicode.name_key(b.name) returns other_key { key != other_key }
    }
  }
}

// Each line names something that exists, belongs there and isn't there already.
pub spec fn has_good_lines(book: Book, entry: Entry) -> Bool {
  every at, line in entry.lines {
    book.entries.get(line.part) is some(part)
      and can_hold(entry.kind, part.kind)
      and (line.price == 0 or charges_for_parts(entry.kind))
      and every earlier in 0..at { entry.lines[earlier].part != line.part }
  }
}

// A stand-in is another entry. Both are ingredients, and neither is a request.
pub spec fn has_good_stand_ins(book: Book) -> Bool {
  every id, entry in book.entries {
    if entry.stand_in is some(other) {
      other != id
        and entry.kind is :ingredient(source)
        and source != :request
        and book.entries.get(other)?.kind is some(:ingredient(other_source))
        and other_source != :request
    }
  }
}

pub spec fn lines_of(book: Book, id: Id) -> [Line] {
  if book.entries.get(id) is some(entry) { entry.lines } else { [] }
}

// Every way down from the entry ends within this many levels, so none of them is a loop.
pub spec fn fits(book: Book, id: Id, levels: Int) -> Bool {
  decreases levels

  levels > 0 and every line in lines_of(book, id) { fits(book, line.part, levels - 1) }
}

// Counts the entry and its parts, as they're written out down to this many levels.
pub spec fn count_parts(book: Book, id: Id, levels: Int) -> Int {
  claim result >= 0
  decreases levels

  if levels <= 0 { return 0 }
  1 + lines_of(book, id).sum(line => count_parts(book, line.part, levels - 1))
}

pub fn check(book: Book) fails Fault {
  claim succeeds == is_sound(book)

  if book.entries.get(menu_id)?.kind != :menu { fail Fault.unreadable }
  check_names(book)
  for _, entry in book.entries {
    invariant every id, done in book.entries { _rest.has(id) or has_good_lines(book, done) }

    check_lines(book, entry)
  }

  check_stand_ins(book)

  var path = List<Id>(), parts = 0
  for id, _ in book.entries {
    invariant path.is_empty() and 0 <= parts <= max_written_parts
    invariant every done, _ in book.entries { _rest.has(done) or fits(book, done, max_levels) }
    invariant parts + _rest.keys().sum(it => count_parts(book, it, max_levels))
      == book.entries.keys().sum(it => count_parts(book, it, max_levels))

    walk(book, id, edit path, edit parts)
  }
}

pub fn read(text: Str) -> Book fails Fault {
  claim if succeeds { is_sound(result) }

  var book = json.try_decode<Book>(text) else fail Fault.unreadable
  mend_names(edit book)
  check(book)
  book
}

pub fn try_read(text: Str) -> Book? {
  claim if result is some(book) { is_sound(book) }

  read(text) catch _ { return none }
}

// With two entries for squid, the owner could mark one as sold out and go on selling the other.
// With two dishes of one name, the vegetarian advice couldn't say which is safe.
fn check_names(book: Book) fails Fault {
  claim succeeds == has_good_names(book)

  var in_pantry = Set<Text>(), on_menu = Set<Text>()
  for _, entry in book.entries {
    invariant are_names_checked(book, _rest)
    invariant are_keys_so_far(book, _rest, in_pantry, true)
    invariant are_keys_so_far(book, _rest, on_menu, false)

    if unicode.trim(entry.name).is_empty() { fail Fault.blank_name }
    if is_in_pantry(entry.kind) {
      if not in_pantry.add(unicode.name_key(entry.name)) { fail Fault.same_name(entry.name) }
    } else if is_dish_or_set(entry.kind) {
      if not on_menu.add(unicode.name_key(entry.name)) { fail Fault.same_dish_name(entry.name) }
    }
  }
}

fn check_lines(book: Book, entry: Entry) fails Fault {
  claim succeeds == has_good_lines(book, entry)

  var seen = Set<Id>()
  for at, line in entry.lines {
    invariant every id: Id {
      seen.has(id) == any earlier in 0..at { entry.lines[earlier].part == id }
    }

    part = book.entries.get(line.part) else fail Fault.unreadable
    if line.price > 0 and not charges_for_parts(entry.kind) { fail Fault.unreadable }
    if not can_hold(entry.kind, part.kind) { fail Fault.misplaced(part.name, entry.name) }
    if seen.has(line.part) { fail Fault.listed_twice(part.name, entry.name) }
    seen.add(line.part)
  }
}

fn check_stand_ins(book: Book) fails Fault {
  claim succeeds == has_good_stand_ins(book)

  for id, entry in book.entries {
    other = entry.stand_in else continue
    stand_in = book.entries.get(other) else fail Fault.unreadable
    if other == id { fail Fault.unreadable }
    if not can_be_swapped(entry.kind) or not can_be_swapped(stand_in.kind) {
      fail Fault.bad_stand_in(stand_in.name, entry.name)
    }
  }
}

fn walk(book: Book, id: Id, edit path: List<Id>, edit parts: Int) fails Fault {
  proved require parts >= 0

  // Whatever is on the path has this entry somewhere inside it.
  proved require every outer in path {
    every levels in 0..=max_levels {
      if fits(book, outer, levels) { fits(book, id, levels - 1) }
    }
  }

  spec room = max_levels - old path.size
  spec total = old parts + count_parts(book, id, room)
  claim succeeds == (fits(book, id, room) and total <= max_written_parts)
  claim if succeeds { path == old path and parts == total }

  if path.has(id) {
    proof never_fits(book, id, room)
    fail Fault.contains_itself(book.entry(id).name)
  }

  parts += 1
  if path.size >= max_levels or parts > max_written_parts { fail Fault.too_large }

  path.push(id)
  lines = book.entry(id).lines
  for at, line in lines {
    invariant path == old path + [id] and parts <= max_written_parts
    invariant every done in lines[..at] { fits(book, done.part, room - 1) }
    invariant parts == old parts + 1 + lines[..at].sum(it => count_parts(book, it.part, room - 1))

    prove every levels in 0..=max_levels {
      if fits(book, id, levels - 1) { fits(book, line.part, levels - 1) }
    } by {
      fits_in_more(book, line.part, levels - 2)
    }

    walk(book, line.part, edit path, edit parts)
  }

  _ = path.pop()
}
