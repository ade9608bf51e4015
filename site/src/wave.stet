// Follows what has run out up through the book, for as far as it makes a difference.
import ./book { Book, Line }
import ./impact { Impact, Rise, impact_on }
import ./recipe { Id, Recipe }
import ./terms { Terms, open_parts, waits_for_draft }
import ./wording { baht }

// The wave goes on from anything that it has changed, and stops at whatever `holds`.
pub type State = sold_out | blocked | changed | holds

// An entry that the wave has reached. `level` is one more than the highest of its causes'.
pub data Mark {
  id: Id,
  name: Text,
  emoji: Text,
  state: State,
  caption: Text,
  causes: List<Id>,
  level: Size,
}

// Every mark comes after its causes.
pub fn marks(book: Book) -> List<Mark> {
  var seen = Map<Id, Mark?>()
  (full, today) = (book.restocked(), book.today())
  for id, entry in book.entries {
    if entry.kind is not (:menu | :section) { visit(book, full, today, id, edit seen) }
  }

  seen.values().filter_map(mark => mark)
}

fn visit(book: Book, full: Book, today: Terms, id: Id, edit seen: Map<Id, Mark?>) {
  if seen.has(id) { return }

  entry = book.entry(id)
  var causes = List<Id>(), level: Size = 0
  for line in entry.lines {
    visit(book, full, today, line.part, edit seen)
    if seen.get(line.part) is some(some(cause)) and cause.state != :holds {
      causes.push(cause.id)
      level = max(level, cause.level + 1)
    }
  }

  if causes.is_empty() and not entry.has_run_out() {
    seen[id] = none
    return
  }

  recipe = book.write_out(Line { part: id })
  impact = impact_on(recipe, full, today) else {
    seen[id] = none
    return
  }

  (state, caption) = fate(recipe, impact, today)
  seen[id] = Mark { id, name: entry.name, emoji: entry.emoji, state, caption, causes, level }
}

fn fate(recipe: Recipe, impact: Impact, today: Terms) -> (State, Text) {
  if today.sold_out.has(recipe.id) { return (:sold_out, "sold out") }

  left = open_parts(recipe, today).size
  :on(rise, is_vegetarian_lost) = impact else {
    needs = "{left} left, needs {recipe.least()}"
    return (:blocked, if recipe.is_choice() { needs } else { "can't make" })
  }

  if change(rise, is_vegetarian_lost) is some(caption) { return (:changed, caption) }
  options = recipe.parts.count(part => not waits_for_draft(part))
  (:holds, if recipe.is_choice() { "{left} of {options} left" } else { "still on" })
}

fn change(rise: Rise?, is_vegetarian_lost: Bool) -> Text? {
  var words = List<Text>()
  if rise is some(it) {
    words.push("{if it.is_vegetarian { "veggie " } else { "" }}up {baht(it.now - it.was)}")
  }

  if is_vegetarian_lost { words.push("no veggie") }
  if words.is_empty() { none } else { words.join(", ") }
}
