// Every change that the owner can make to the book.
import unicode
import ./allergens { Allergen, after_press }
import ./book { Book, Entry, Line }
import ./edit_promises { stock_keeps_a_book_sound }
import ./edit_rules { is_made, makes_sense }
import ./kinds { is_dish_or_set, noun }
import ./names { tidy }
import ./recipe { Id, Kind, Price, Rule, Source }
import ./soundness { Fault, is_sound }

pub type Edit =
  | mark(id: Id, is_sold_out: Bool)
  | restock
  | set_ready(id: Id, is_ready: Bool)
  | rename(id: Id, name: Text)
  | set_note(id: Id, note: Text)
  | set_emoji(id: Id, emoji: Text)
  | set_rule(id: Id, rule: Rule)
  | set_source(id: Id, source: Source)
  | tick(id: Id, box: Allergen?, is_ticked: Bool)
  | set_stand_in(id: Id, stand_in: Id?)
  | add_line(outer: Id, part: Id)
  | add_new(outer: Id, name: Text, kind: Kind)
  | set_price(outer: Id, part: Id, price: Price)
  | move_line(outer: Id, part: Id, before: Id?)
  | remove_line(outer: Id, part: Id)
  | delete(id: Id)
  | replace(Book)

// A change that would leave the book unsound is refused whole.
pub fn apply(edit book: Book, change: Edit) fails Fault {
  claim if fails { identical(book, old book) }
  claim if succeeds { is_sound(book) }
  claim if succeeds and is_sound(old book) {
    makes_sense(change, old book) and is_made(change, old book, book)
  }

  // An edit that makes sense is refused only if the book that it asks for isn't sound.
  claim if fails and is_sound(old book) and makes_sense(change, old book) {
    any after: Book { is_made(change, old book, after) and not is_sound(after) }
  }

  // The kitchen can always say what has run out, and what's back.
  claim if is_sound(old book) {
    if change == :restock or change is :mark(id, _) and (old book).entries.has(id) { succeeds }
  }

  var changed = copy book
  make(edit changed, change)
  prove if is_sound(book) and change is :mark(_, _) | :restock { is_sound(changed) } by {
    stock_keeps_a_book_sound(change, book, changed)
  }

  soundness.check(changed)
  book = changed
}

fn make(edit book: Book, change: Edit) fails Fault {
  claim if is_sound(old book) { succeeds == makes_sense(change, old book) }
  claim if succeeds and is_sound(old book) { is_made(change, old book, book) }

  match change {
    :mark(id, is_sold_out) => existing(edit book, id).is_sold_out = is_sold_out
    :restock => for _, edit entry in book.entries { entry.is_sold_out = false }
    :set_ready(id, is_ready) => existing(edit book, id).is_ready = is_ready
    :rename(id, name) => existing(edit book, id).name = tidy(name)
    :set_note(id, note) => existing(edit book, id).note = unicode.trim(note)
    :set_emoji(id, emoji) => existing(edit book, id).emoji = unicode.trim(emoji)
    :set_rule(id, rule) => refine(edit existing(edit book, id), :choice(rule))
    :set_source(id, source) => refine(edit existing(edit book, id), :ingredient(source))
    :tick(id, box, is_ticked) => tick(edit existing(edit book, id), box, is_ticked)
    :set_stand_in(id, stand_in) => {
      if stand_in is some(other) and not book.entries.has(other) { fail Fault.gone }
      existing(edit book, id).stand_in = stand_in
    }
    :add_line(outer, part) => {
      if not book.entries.has(part) { fail Fault.gone }
      existing(edit book, outer).lines.push(Line { part })
    }
    :add_new(outer, name, kind) => {
      if not book.entries.has(outer) { fail Fault.gone }
      part = book.add(Entry { name: tidy(name), kind, is_ready: not is_dish_or_set(kind) })
      existing(edit book, outer).lines.push(Line { part })
    }
    :set_price(outer, part, price) => {
      edit entry = existing(edit book, outer)
      entry.lines[position(entry, part)].price = price
    }
    :move_line(outer, part, before) => move_line(edit existing(edit book, outer), part, before)
    :remove_line(outer, part) => existing(edit book, outer).lines.retain(line => line.part != part)
    :delete(id) => delete(edit book, id)
    :replace(other) => book = other
  }
}

// Changes a choice's rule or an ingredient's source, but never what kind of thing an entry is.
fn refine(edit entry: Entry, kind: Kind) fails Fault {
  if noun(entry.kind) != noun(kind) { fail Fault.gone }
  entry.kind = kind
}

fn tick(edit entry: Entry, box: Allergen?, is_ticked: Bool) fails Fault {
  if entry.kind is not :ingredient(_) { fail Fault.gone }
  entry.allergens = after_press(entry.allergens, box, is_ticked)
}

fn move_line(edit entry: Entry, part: Id, before: Id?) fails Fault {
  line = entry.lines.remove(position(entry, part))
  at = if before is some(next) { position(entry, next) } else { entry.lines.size }
  entry.lines.insert(at, line)
}

// If deleting the fish sauce took it out of every dish, they would all turn vegetarian unnoticed.
fn delete(edit book: Book, id: Id) fails Fault {
  if book.users(id).first() is some(user) { fail Fault.in_use(book.entry(user).name) }
  if book.stands_in_for(id).first() is some(other) { fail Fault.stands_in(book.entry(other).name) }
  book.entries.retain((other, _) => other != id)
}

fn position(entry: Entry, part: Id) -> Size fails Fault {
  entry.lines.find_where(line => line.part == part) else fail Fault.gone
}

// Another tab may have deleted the entry.
fn existing(book: Book, id: Id) -> edit Entry fails Fault {
  book.entries.get(id) else fail Fault.gone
}
