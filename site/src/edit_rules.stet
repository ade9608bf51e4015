// What each edit has to do to the book, and what it has to leave alone.
import unicode
import ./allergens { after_press }
import ./book { Book, Entry, Line }
import ./edits { Edit }
import ./names { tidy }
import ./recipe { Id }

// The edit names things that are still there, and deletes nothing that's in use.
pub spec fn makes_sense(change: Edit, book: Book) -> Bool {
  match change {
    :restock | :replace(_) => true
    :mark(id, _) | :rename(id, _) | :set_note(id, _) | :set_emoji(id, _) => book.entries.has(id)
    :set_ready(id, _) => book.entries.has(id)
    :set_rule(id, _) => book.entries.get(id)?.kind is some(:choice(_))
    :set_source(id, _) | :tick(id, _, _) => book.entries.get(id)?.kind is some(:ingredient(_))
    :set_stand_in(id, stand_in) => book.entries.has(id)
      and if stand_in is some(other) { book.entries.has(other) }
    :add_line(outer, part) => book.entries.has(outer) and book.entries.has(part)
    :add_new(outer, _, _) | :remove_line(outer, _) => book.entries.has(outer)
    :set_price(outer, part, _) => has_line(book, outer, part)
    :move_line(outer, part, before) => has_line(book, outer, part)
      and if before is some(next) { next != part and has_line(book, outer, next) }
    :delete(id) => every user, entry in book.entries {
      not has_line(book, user, id) and entry.stand_in != id
    }
  }
}

pub spec fn has_line(book: Book, outer: Id, part: Id) -> Bool {
  book.entries.get(outer) is some(entry) and any line in entry.lines { line.part == part }
}

// `after` is `before` with the edit made, and nothing else changed.
pub spec fn is_made(change: Edit, before: Book, after: Book) -> Bool {
  match change {
    :replace(other) => identical(after, other)
    :restock => after.entries.keys() == before.entries.keys() and every id: Id {
      after.entries.get(id) == before.entries.get(id).map(it => Entry { ..it, is_sold_out: false })
    }
    :delete(gone) => every id: Id {
      after.entries.get(id) == if id == gone { none } else { before.entries.get(id) }
    }
    :add_new(outer, name, kind) => any part: Id {
      not before.entries.has(part)
        and after.entries.get(part)
          == Entry { name: tidy(name), kind, is_ready: kind is not (:dish | :set) }
        and has_changed(outer, :add_line(outer, part), before, after)
        and every id: Id {
          id == outer or id == part or after.entries.get(id) == before.entries.get(id)
        }
    }
    else => the_entry(change) is some(only)
      and has_changed(only, change, before, after)
      and after.entries.keys() == before.entries.keys()
      and every id: Id {
        id == only or after.entries.get(id) == before.entries.get(id)
      }
  }
}

// Most edits are to a single entry.
pub spec fn the_entry(change: Edit) -> Id? {
  match change {
    :mark(id, _) | :rename(id, _) | :set_note(id, _) | :set_emoji(id, _) => id
    :set_ready(id, _) | :set_rule(id, _) | :set_source(id, _) | :set_price(id, _, _) => id
    :add_line(id, _) | :move_line(id, _, _) | :remove_line(id, _) | :tick(id, _, _) => id
    :set_stand_in(id, _) => id
    :restock | :replace(_) | :delete(_) | :add_new(_, _, _) => none
  }
}

pub spec fn has_changed(id: Id, change: Edit, before: Book, after: Book) -> Bool {
  was = before.entries.get(id) else return false
  now = after.entries.get(id) else return false
  has_only_new_lines = now == Entry { ..was, lines: now.lines }
  match change {
    :mark(_, is_sold_out) => now == Entry { ..was, is_sold_out }
    :set_ready(_, is_ready) => now == Entry { ..was, is_ready }
    :rename(_, name) => now == Entry { ..was, name: tidy(name) }
    :set_note(_, note) => now == Entry { ..was, note: unicode.trim(note) }
    :set_emoji(_, emoji) => now == Entry { ..was, emoji: unicode.trim(emoji) }
    :set_rule(_, rule) => now == Entry { ..was, kind: :choice(rule) }
    :set_source(_, source) => now == Entry { ..was, kind: :ingredient(source) }
    :tick(_, box, is_ticked) => now
      == Entry { ..was, allergens: after_press(was.allergens, box, is_ticked) }
    :set_stand_in(_, stand_in) => now == Entry { ..was, stand_in }
    :add_line(_, part) => has_only_new_lines and now.lines == was.lines + [Line { part, price: 0 }]
    :remove_line(_, part) =>
      has_only_new_lines and now.lines == was.lines.filter(line => line.part != part)
    :set_price(_, part, price) => has_only_new_lines
      and now.lines
        == was.lines.map(line => if line.part == part { Line { part, price } } else { line })
    :move_line(_, part, next) => has_only_new_lines and is_moved(part, next, was.lines, now.lines)
    :restock | :replace(_) | :delete(_) | :add_new(_, _, _) => false
  }
}

// The part's line keeps its price and goes before `next`, or last. The others keep their order.
pub spec fn is_moved(part: Id, next: Id?, was: [Line], now: [Line]) -> Bool {
  now.size == was.size and any from in 0..was.size {
    was[from].part == part and any to in 0..now.size {
      now[to] == was[from]
        and now.get(to + 1)?.part == next
        and now[..to] + now[to + 1..] == was[..from] + was[from + 1..]
    }
  }
}
