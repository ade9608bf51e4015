// How today's menu differs from the one that a full pantry would give.
import ./book { Book, Line }
import ./listing { starting_price }
import ./reasons { why_not }
import ./recipe { Recipe }
import ./terms { Terms, can_make, waits_for_draft }
import ./wording { baht, listed }

pub table Outcome | heading: Str           | tone: Literal {
  off             | "Off the menu"         | "danger"
  dearer          | "Starting higher"      | "warning"
  not_vegetarian  | "No longer vegetarian" | "warning"
  fewer_options   | "With fewer options"   | "success"
}

pub data Effect { outcome: Outcome, dish: Text, detail: Text }

// `menu` is the book's, as it's made today.
pub fn effects(menu: Recipe, book: Book) -> List<Effect> {
  (full, today) = (book.restocked(), book.today())
  menu.parts.flat_map(section => section.parts.flat_map(dish => effects_on(dish, full, today)))
}

fn effects_on(dish: Recipe, full: Book, today: Terms) -> List<Effect> {
  if waits_for_draft(dish) { return [] }

  // A stand-in may not be vegetarian, so the dish is compared with its recipe without any.
  usual = full.write_out(Line { part: dish.id, price: dish.price })
  var found = List<Effect>()
  for outcome in Outcome.all {
    detail = describe(outcome, usual, dish, today) else continue
    found.push(Effect { outcome, dish: dish.name, detail })
    if outcome == :off { break }
  }

  found
}

fn describe(outcome: Outcome, usual: Recipe, dish: Recipe, today: Terms) -> Text? {
  match outcome {
    :off => obstacles(dish, today)
    :dearer => higher_start(usual, dish, today)
    :not_vegetarian => {
      _ = try starting_price(usual, Terms {}.for_vegetarian())
      obstacles(dish, today.for_vegetarian())
    }
    :fewer_options => lost_options(dish, today)
  }
}

fn obstacles(dish: Recipe, terms: Terms) -> Text? {
  reasons = why_not(dish, terms)
  if reasons.is_empty() { none } else { reasons.join(" ") }
}

fn higher_start(usual: Recipe, dish: Recipe, today: Terms) -> Text? {
  if price_rise(usual, dish, today) is some((was, now)) { return "{baht(was)} → {baht(now)}" }
  (was, now) = try price_rise(usual, dish, today.for_vegetarian())
  "Vegetarian {baht(was)} → {baht(now)}"
}

// Returns the starting price with a full pantry and then today's, if today's is higher.
pub fn price_rise(usual: Recipe, recipe: Recipe, terms: Terms) -> (Int, Int)? {
  was = try starting_price(usual, Terms { needs: terms.needs })
  now = try starting_price(recipe, terms)
  if now > was { (was, now) } else { none }
}

fn lost_options(dish: Recipe, today: Terms) -> Text? {
  var lost = List<Text>()
  add_lost_options(dish, today, edit lost)
  if lost.is_empty() { none } else { "No {listed(lost, "or")}." }
}

// This goes down into the options' own choices, since a set's dish may be sold nowhere else.
fn add_lost_options(recipe: Recipe, today: Terms, edit lost: List<Text>) {
  for part in recipe.parts {
    if can_make(part, today) {
      add_lost_options(part, today, edit lost)
    } else if can_make(part, Terms {}) and not lost.has(part.name) {
      lost.push(part.name)
    }
  }
}
