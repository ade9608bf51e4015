// The recipe book is what the owner edits and the page saves. Each dish, sauce or choice is in it
// once, however many others use it.
import json { Json }
import ./allergens { Ticks }
import ./kinds { can_run_out, has_fixed_parts, is_dish_or_set }
import ./needs { Needs }
import ./recipe { Id, Kind, Price, Recipe, Swap, is_unknown_ingredient }
import ./terms { Terms }

// The price belongs to the line, so a dish can cost ฿120 by itself and come free in a set.
pub data Line is Json { part: Id, price: Price = 0 }

pub data Entry is Json {
  name: Text,
  kind: Kind,
  emoji: Text = "",
  note: Text = "",
  lines: List<Line> = [],
  is_sold_out: Bool = false,
  is_ready: Bool = true,
  allergens: Ticks = none,
  stand_in: Id? = none,
}

pub data Book is Json { entries: Map<Id, Entry> }

// The menu itself is an entry. It has the café's name, and its lines are the sections.
pub const menu_id: Id = 0

pub fn Book.new(cafe_name: Str) -> Book {
  var entries = Map<Id, Entry>()
  entries[menu_id] = Entry { name: cafe_name, kind: :menu }
  Book { entries }
}

pub fn Book.entry(self, id: Id) -> edit Entry {
  @entries.get(id) else panic("a sound book has an entry for each id that it uses")
}

// Adds an entry that nothing uses yet.
pub fn Book.add(edit self, take entry: Entry) -> Id {
  claim not (old @entries).has(result) and @entries.get(result) == old entry
  claim every id: Id { id == result or @entries.get(id) == (old @entries).get(id) }

  var id = @entries.size
  while @entries.has(id) { id += 1 }
  @entries[id] = entry
  id
}

pub fn Book.today(self) -> Terms {
  claim result.needs == Needs {}
  claim every id, entry in @entries { result.sold_out.has(id) == entry.has_run_out() }
  claim every id in result.sold_out { @entries.has(id) }

  var sold_out = Set<Id>()
  for id, entry in @entries {
    invariant every other, it in @entries {
      sold_out.has(other) == (not _rest.has(other) and it.has_run_out())
    }

    if entry.has_run_out() { sold_out.add(id) }
  }

  Terms { sold_out }
}

// The book as it would be with a full pantry, where no recipe has a stand-in.
pub fn Book.restocked(self) -> Book {
  claim every id: Id {
    result.entries.get(id) == @entries.get(id).map(it => Entry { ..it, is_sold_out: false })
  }

  claim every id: Id { result.swap_for(id) is none }

  var full = copy self
  for _, edit entry in full.entries { entry.is_sold_out = false }
  full
}

pub fn Entry.has_run_out(self) -> Bool {
  claim result == (@is_sold_out and @kind is :ingredient(_) | :sauce | :dish)

  @is_sold_out and can_run_out(@kind)
}

pub fn Entry.is_draft(self) -> Bool {
  claim result == (not @is_ready and @kind is :dish | :set)

  not @is_ready and is_dish_or_set(@kind)
}

pub fn Entry.is_unknown(self) -> Bool { is_unknown_ingredient(@kind, @allergens) }

pub fn Book.draft_names(self) -> List<Text> {
  @entries.values().filter(entry => entry.is_draft()).map(entry => entry.name)
}

pub fn Entry.uses(self, id: Id) -> Bool { @lines.any(line => line.part == id) }

// The entries that have a line for this one.
pub fn Book.users(self, id: Id) -> List<Id> {
  @entries.keys().filter(user => @entry(user).uses(id))
}

// The ingredients that name this one as their stand-in.
pub fn Book.stands_in_for(self, id: Id) -> List<Id> {
  @entries.keys().filter(other => @entry(other).stand_in == id)
}

// What the kitchen reaches for while this ingredient is sold out and its stand-in isn't.
pub fn Book.swap_for(self, id: Id) -> Swap? {
  usual = try @entries.get(id)
  stand_in = try usual.stand_in
  other = try @entries.get(stand_in)
  if not usual.is_sold_out or other.is_sold_out { return none }
  Swap { stand_in, name: other.name, usual: id, in_place_of: usual.name }
}

// Only a fixed part is ever swapped.
pub fn Book.swap_in(self, outer: Kind, line: Line) -> Swap? {
  if has_fixed_parts(outer) { @swap_for(line.part) } else { none }
}

pub fn Line.after(self, swap: Swap?) -> Line { Line { ..self, part: swap?.stand_in else @part } }

// The recipe has just what the book says, with today's swaps. Nothing else is added, dropped or
// repriced at any level.
pub spec fn is_written_out(recipe: Recipe, book: Book, line: Line) -> Bool {
  entry = book.entries.get(line.part) else return false
  recipe.id == line.part
    and recipe.price == line.price
    and recipe.name == entry.name
    and recipe.kind == entry.kind
    and recipe.is_draft == entry.is_draft()
    and recipe.allergens == entry.allergens
    and recipe.parts.size == entry.lines.size
    and every i in 0..recipe.parts.size {
      recipe.parts[i].swap == book.swap_in(entry.kind, entry.lines[i])
        and is_written_out(recipe.parts[i], book, entry.lines[i].after(recipe.parts[i].swap))
    }
}

// The same, but the recipe's names may be numbered, as they are in all that the page draws. The
// promises about a book start from this.
pub spec fn is_from(book: Book, recipe: Recipe) -> Bool {
  entry = book.entries.get(recipe.id) else return false
  recipe.kind == entry.kind
    and recipe.is_draft == entry.is_draft()
    and recipe.allergens == entry.allergens
    and recipe.parts.size == entry.lines.size
    and every i in 0..recipe.parts.size {
      recipe.parts[i].swap == book.swap_in(entry.kind, entry.lines[i])
        and recipe.parts[i].id == entry.lines[i].after(recipe.parts[i].swap).part
        and recipe.parts[i].price == entry.lines[i].price
        and is_from(book, recipe.parts[i])
    }
}

// Gives the recipe as it's made today, so prices, diets and allergens all go by its stand-ins. The
// book has to be sound, or this may never end. See soundness.stet.
pub fn Book.write_out(self, line: Line, swap: Swap? = none) -> Recipe {
  claim is_written_out(result, self, line) and result.swap == swap

  entry = @entry(line.part)
  var parts = List<Recipe>()
  for inner in entry.lines {
    today = @swap_in(entry.kind, inner)
    parts.push(@write_out(inner.after(today), swap: today))
  }

  Recipe {
    id: line.part,
    name: entry.name,
    kind: entry.kind,
    price: line.price,
    parts,
    is_draft: entry.is_draft(),
    allergens: entry.allergens,
    swap,
  }
}

pub fn Book.whole_menu(self) -> Recipe {
  claim is_written_out(result, self, Line { part: menu_id })

  @write_out(Line { part: menu_id })
}
