// What to offer when the owner types the name of something to add, or picks a stand-in.
import text_search
import unicode { name_key }
import ./book { Book }
import ./edits { Edit }
import ./kinds { can_be_swapped, can_hold, need_different_names, noun }
import ./names { tidy }
import ./recipe { Id, Kind, Rule }

const most_matches = 30

// A new ingredient isn't vegetarian until the owner says what it is.
const new_kinds: List<Kind> = [
  :section,
  :dish,
  :set,
  :ingredient(:unchecked),
  :sauce,
  :choice(Rule { least: 1, most: 1 }),
]

pub data Suggestion { label: Text, detail: Text, change: Edit }

// What the book has already comes first, so that dishes share it. Its names are all tidy, since
// they're tidied as they're typed in and as a book is read.
pub fn suggestions(book: Book, outer: Id, typed: Str) -> List<Suggestion> {
  name = tidy(typed)
  repeats(book, outer, name) + matches(book, outer, name) + new_entries(book, outer, name)
}

// Enter takes the first suggestion. For a name that's here already, that has to be one which is
// refused, and not a new, empty entry of the same name.
fn repeats(book: Book, outer: Id, name: Str) -> List<Suggestion> {
  holder = book.entries.get(outer) else return []
  holder.lines
    .filter(line => is_same_name(book.entry(line.part).name, name))
    .map(line => Suggestion {
      label: book.entry(line.part).name,
      detail: "already here",
      change: :add_line(outer, line.part),
    })
}

fn matches(book: Book, outer: Id, name: Str) -> List<Suggestion> {
  holder = book.entries.get(outer) else return []
  var ids = book.entries.keys().filter(
    id => id != outer
      and not holder.uses(id)
      and can_hold(holder.kind, book.entry(id).kind)
      and text_search.contains(book.entry(id).name, name)
  )

  // Names that begin with what's typed come first, and a whole match is then the first of those.
  ids.sort_by(id => {
    key = name_key(book.entry(id).name)
    (not key.starts_with(name_key(name)), key)
  })

  ids.truncate(most_matches)
  ids.map(id => Suggestion {
    label: book.entry(id).name,
    detail: detail(book, id),
    change: :add_line(outer, id),
  })
}

// Two choices may have the same name, so a choice lists its options.
fn detail(book: Book, id: Id) -> Text {
  entry = book.entry(id)
  if entry.is_draft() { return "{noun(entry.kind)}, draft" }
  if entry.kind is not :choice(_) { return "{noun(entry.kind)}" }
  "choice: {entry.lines.map(line => book.entry(line.part).name).join(", ")}"
}

fn new_entries(book: Book, outer: Id, name: Str) -> List<Suggestion> {
  holder = book.entries.get(outer) else return []
  if name.is_empty() { return [] }

  namesakes = book.entries.values().filter(entry => is_same_name(entry.name, name))
  var kinds = new_kinds.filter(
    kind => can_hold(holder.kind, kind)
      and not namesakes.any(it => need_different_names(it.kind, kind))
  )

  // Inside a dish, a new name is likelier to be an ingredient than another dish.
  if holder.kind is not (:section | :set) { kinds.sort_by(kind => kind == :dish) }
  kinds.map(kind => Suggestion {
    label: "New {noun(kind)}",
    detail: "“{name}”",
    change: :add_new(outer, name, kind),
  })
}

pub data Candidate { key id: Id, name: Text }

// What could stand in for an ingredient, in the order of the alphabet.
pub fn possible_stand_ins(book: Book, ingredient: Id) -> List<Candidate> {
  book.entries.keys()
    .filter(id => id != ingredient and can_be_swapped(book.entry(id).kind))
    .map(id => Candidate { id, name: book.entry(id).name })
    .sorted_by(it => it.name.lower_ascii())
}

fn is_same_name(a: Str, b: Str) -> Bool { name_key(a) == name_key(b) }
