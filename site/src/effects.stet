// How today's menu differs from the one that a full pantry would give.
import ./book { Book }
import ./impact { Impact, Rise, impact_on }
import ./reasons { why_not }
import ./recipe { Recipe }
import ./terms { Terms, can_make }
import ./wording { baht, listed }

pub table Outcome | heading: Str           | tone: Literal {
  off             | "Off the menu"         | "danger"
  dearer          | "Starting higher"      | "warning"
  not_vegetarian  | "No longer vegetarian" | "warning"
  fewer_options   | "With fewer options"   | "success"
}

pub data Effect { outcome: Outcome, dish: Text, detail: Text }

// `menu` is the book's, as it's made today.
pub fn effects(menu: Recipe, book: Book) -> List<Effect> {
  (full, today) = (book.restocked(), book.today())
  menu.parts.flat_map(section => section.parts.flat_map(dish => effects_on(dish, full, today)))
}

fn effects_on(dish: Recipe, full: Book, today: Terms) -> List<Effect> {
  impact = impact_on(dish, full, today) else return []
  Outcome.all.filter_map(outcome => {
    detail = try describe(outcome, impact, dish, today)
    Effect { outcome, dish: dish.name, detail }
  })
}

// This is none if the dish doesn't belong in that outcome's list.
fn describe(outcome: Outcome, impact: Impact, dish: Recipe, today: Terms) -> Text? {
  match (outcome, impact) {
    (:off, :off) => why_not(dish, today).join(" ")
    (:dearer, :on(some(rise), _)) => both_prices(rise)
    (:not_vegetarian, :on(_, true)) => why_not(dish, today.for_vegetarian()).join(" ")
    (:fewer_options, :on(_, _)) => lost_options(dish, today)
    else => none
  }
}

fn both_prices(rise: Rise) -> Text {
  "{if rise.is_vegetarian { "Vegetarian " } else { "" }}{baht(rise.was)} → {baht(rise.now)}"
}

fn lost_options(dish: Recipe, today: Terms) -> Text? {
  var lost = List<Text>()
  add_lost_options(dish, today, edit lost)
  if lost.is_empty() { none } else { "No {listed(lost, "or")}." }
}

// This goes down into the options' own choices, since a set's dish may be sold nowhere else.
fn add_lost_options(recipe: Recipe, today: Terms, edit lost: List<Text>) {
  for part in recipe.parts {
    if can_make(part, today) {
      add_lost_options(part, today, edit lost)
    } else if can_make(part, Terms {}) and not lost.has(part.name) {
      lost.push(part.name)
    }
  }
}
