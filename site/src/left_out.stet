// The dishes that are on today, but not on a guest's menu.
import ./reasons { why_unsuitable }
import ./recipe { Id, Recipe }
import ./terms { Terms, can_make, is_makeable }

pub data LeftOut { name: Text, reasons: List<Text> }

fn is_left_out(dish: Recipe, terms: Terms) -> Bool {
  claim result == (is_makeable(dish, terms.for_anyone()) and not is_makeable(dish, terms))

  not terms.needs.is_empty() and not can_make(dish, terms) and can_make(dish, terms.for_anyone())
}

spec fn has_left_out(dishes: [Recipe], id: Id, terms: Terms) -> Bool {
  any dish in dishes {
    dish.id == id and is_makeable(dish, terms.for_anyone()) and not is_makeable(dish, terms)
  }
}

// A dish that's in several sections is listed once.
pub fn left_out(menu: Recipe, terms: Terms) -> Map<Id, LeftOut> {
  claim every id: Id {
    result.has(id) == any section in menu.parts { has_left_out(section.parts, id, terms) }
  }

  claim every _, it in result { not it.reasons.is_empty() }

  var found = Map<Id, LeftOut>()
  for section in menu.parts {
    spec earlier = found
    for at, dish in section.parts {
      invariant every id: Id {
        found.has(id) == (earlier.has(id) or has_left_out(section.parts[..at], id, terms))
      }

      if is_left_out(dish, terms) {
        found[dish.id] = LeftOut { name: dish.name, reasons: why_unsuitable(dish, terms) }
      }
    }
  }

  found
}
