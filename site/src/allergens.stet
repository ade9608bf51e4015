// The allergens that the owner can tick on an ingredient, and that a guest can avoid.
import json { Json }

// Every list of them is in this order.
pub table Allergen | label: Str {
  peanuts          | "peanuts"
  tree_nuts        | "tree nuts"
  shellfish        | "shellfish"
  fish             | "fish"
  egg              | "egg"
  dairy            | "dairy"
  gluten           | "gluten"
  soy              | "soy"
  sesame           | "sesame"
}

Allergen is Json

// What the owner has said of an ingredient. It's empty for "None of these", and none until she has
// ticked that or an allergen.
pub type Ticks = List<Allergen>?

pub fn has_tick(ticks: Ticks, allergen: Allergen) -> Bool {
  ticks is some(ticked) and ticked.has(allergen)
}

pub fn with_tick(ticked: [Allergen], allergen: Allergen, is_ticked: Bool) -> List<Allergen> {
  claim every it: Allergen {
    result.has(it) == if it == allergen { is_ticked } else { ticked.has(it) }
  }

  Allergen.all.filter(it => if it == allergen { is_ticked } else { ticked.has(it) })
}

// `box` is an allergen, or none for "None of these". A press says what that one box should be, so
// it keeps any other tick that another tab has just made.
pub fn after_press(ticks: Ticks, box: Allergen?, is_ticked: Bool) -> Ticks {
  claim if box is some(allergen) {
    every it: Allergen {
      has_tick(result, it) == if it == allergen { is_ticked } else { has_tick(ticks, it) }
    }
  }

  // Only its own box ever declares an ingredient free of them all.
  claim says_none(result)
    == if box is none { is_ticked } else { says_none(ticks) and not is_ticked }
  claim if box is none and not is_ticked and not says_none(ticks) { result == ticks }

  if says_none(ticks) and box is none and not is_ticked { return none }
  allergen = box else return if is_ticked { List<Allergen>() } else { ticks }
  if has_tick(ticks, allergen) == is_ticked { return ticks }
  ticked = with_tick(ticks else [], allergen, is_ticked)
  if ticked.is_empty() { none } else { ticked }
}

pub fn says_none(ticks: Ticks) -> Bool { ticks is some(ticked) and ticked.is_empty() }
