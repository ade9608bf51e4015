// Follows what has run out up through the book, for as far as it makes a difference.
import ./book { Book, Line }
import ./effects { price_rise }
import ./recipe { Id, Recipe }
import ./terms { Terms, can_make, open_parts, waits_for_draft }
import ./wording { baht }

// The wave goes on from anything that it has changed, and stops at whatever `holds`.
pub type State = sold_out | blocked | changed | holds

// An entry that the wave has reached. `level` is one more than the highest of its causes'.
pub data Mark {
  id: Id,
  name: Text,
  emoji: Text,
  state: State,
  caption: Text,
  causes: List<Id>,
  level: Size,
}

// Every mark comes after its causes.
pub fn marks(book: Book) -> List<Mark> {
  var seen = Map<Id, Mark?>()
  (full, today) = (book.restocked(), book.today())
  for id, entry in book.entries {
    if entry.kind is not (:menu | :section) { visit(book, full, today, id, edit seen) }
  }

  seen.values().filter_map(mark => mark)
}

fn visit(book: Book, full: Book, today: Terms, id: Id, edit seen: Map<Id, Mark?>) {
  if seen.has(id) { return }

  entry = book.entry(id)
  var causes = List<Id>(), level: Size = 0
  for line in entry.lines {
    visit(book, full, today, line.part, edit seen)
    if seen.get(line.part) is some(some(cause)) and cause.state != :holds {
      causes.push(cause.id)
      level = max(level, cause.level + 1)
    }
  }

  if causes.is_empty() and not entry.has_run_out() {
    seen[id] = none
    return
  }

  recipe = book.write_out(Line { part: id })
  if waits_for_draft(recipe) {
    seen[id] = none
    return
  }

  (state, caption) = fate(recipe, full, today)
  seen[id] = Mark { id, name: entry.name, emoji: entry.emoji, state, caption, causes, level }
}

fn fate(recipe: Recipe, full: Book, today: Terms) -> (State, Text) {
  if today.sold_out.has(recipe.id) { return (:sold_out, "sold out") }

  left = open_parts(recipe, today).size
  if not can_make(recipe, today) {
    needs = "{left} left, needs {recipe.least()}"
    return (:blocked, if recipe.is_choice() { needs } else { "can't make" })
  }

  usual = full.write_out(Line { part: recipe.id })
  if change(usual, recipe, today) is some(caption) { return (:changed, caption) }
  options = recipe.parts.count(part => not waits_for_draft(part))
  (:holds, if recipe.is_choice() { "{left} of {options} left" } else { "still on" })
}

fn change(usual: Recipe, recipe: Recipe, today: Terms) -> Text? {
  is_vegetarian_lost =
    can_make(usual, Terms {}.for_vegetarian()) and not can_make(recipe, today.for_vegetarian())
  if price_rise(usual, recipe, today) is some((was, now)) {
    return "up {baht(now - was)}{if is_vegetarian_lost { ", no veggie" } else { "" }}"
  }

  if is_vegetarian_lost { return "no veggie" }
  (was, now) = try price_rise(usual, recipe, today.for_vegetarian())
  "veggie up {baht(now - was)}"
}
