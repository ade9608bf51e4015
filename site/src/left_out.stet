// The dishes that are on today, but not on a guest's menu.
import ./reasons { why_unsuitable }
import ./recipe { Id, Recipe }
import ./terms { Terms, can_make }

pub data LeftOut { key id: Id, name: Text, reasons: List<Text> }

// A dish that's in several sections is listed once.
pub fn left_out(menu: Recipe, terms: Terms) -> List<LeftOut> {
  if terms.needs.is_empty() { return [] }

  var found = Map<Id, LeftOut>()
  for section in menu.parts {
    for dish in section.parts {
      if can_make(dish, terms) or not can_make(dish, terms.for_anyone()) { continue }
      found[dish.id] = LeftOut {
        id: dish.id,
        name: dish.name,
        reasons: why_unsuitable(dish, terms),
      }
    }
  }

  found.values()
}
