// The recipe book as a tree. A shared entry is in it once for each use, so a row is known by its
// path, such as "0/71/52", which begins at the menu or at one of the two folders.
import extra/tree_view { Item }
import ./book { Book, Entry, Line, menu_id }
import ./kinds { is_in_pantry, noun }
import ./recipe { Id }
import ./wording { baht, rule_text }

pub const menu_path = "0"

pub fn outline(book: Book) -> List<Item> {
  var items: List<Item> = [Item { ..item(book, "", Line { part: menu_id }), starts_open: true }]
  ids = book.entries.keys().sorted_by(id => book.entry(id).name.lower_ascii())
  used = Set.of(book.entries.values().flat_map(entry => entry.lines.map(line => line.part)))
  stand_ins = Set.of(book.entries.values().filter_map(entry => entry.stand_in))

  in_pantry = ids.filter(id => is_in_pantry(book.entry(id).kind))
  unused = ids.filter(id => id != menu_id and not used.has(id) and not stand_ins.has(id))
  if not in_pantry.is_empty() { items.push(folder(book, "pantry", "Pantry", in_pantry)) }
  if not unused.is_empty() { items.push(folder(book, "unused", "Not in use", unused)) }
  items
}

fn folder(book: Book, path: Str, label: Str, ids: [Id]) -> Item {
  Item {
    id: path,
    label,
    detail: "{ids.size}",
    children: ids.map(part => item(book, "{path}/", Line { part })),
  }
}

fn item(book: Book, prefix: Str, line: Line) -> Item {
  entry = book.entry(line.part)
  path = "{prefix}{line.part}"
  detail = if line.price > 0 { baht(line.price) } else { kind_text(entry) }
  Item {
    id: path,
    label: entry.name,
    detail: with_mark(detail, entry),
    children: entry.lines.map(inner => item(book, "{path}/", inner)),
  }
}

// A row has little room, so this leaves out the word "ingredient" to fit the mark in.
fn with_mark(detail: Str, entry: Entry) -> Text {
  if entry.is_draft() { return "{detail}, draft" }
  if not entry.is_unknown() { return detail }
  if detail == noun(entry.kind) { "allergens unknown" } else { "{detail}, allergens unknown" }
}

pub fn kind_text(entry: Entry) -> Text {
  match entry.kind {
    :choice(rule) => rule_text(rule)
    :ingredient(:unchecked) => "not checked"
    else => "{noun(entry.kind)}"
  }
}

// A step on the way down to an entry.
pub data Crumb { key path: Text, id: Id }

// Follows a path for as far as it still leads, which is at least to the menu.
pub fn crumbs(book: Book, path: Str) -> List<Crumb> {
  var found = List<Crumb>(), so_far = List<Text>()
  for piece in path.split('/') {
    so_far.push(piece)
    id = piece.to_int() else continue
    if not book.entries.has(id) { break }
    if found.last() is some(outer) and not book.entry(outer.id).uses(id) { break }
    found.push(Crumb { path: so_far.join("/"), id })
  }

  if found.is_empty() { [Crumb { path: menu_path, id: menu_id }] } else { found }
}

// Finds one of an entry's rows.
pub fn path_to(book: Book, id: Id) -> Text {
  if id == menu_id { return menu_path }
  user = book.users(id).last()
    else return if book.stands_in_for(id).is_empty() { "unused/{id}" } else { "pantry/{id}" }
  "{path_to(book, user)}/{id}"
}
