// What a menu says about a dish's allergens, and the dialog about an order's.
import ./allergens { Allergen }
import ./order { Order }
import ./recipe { Recipe }
import ./terms { Terms }

// Something that a guest has to be told about.
pub type Concern = allergen(Allergen) | unknown

// This looks only at the recipe itself, and not at its parts.
pub fn Concern.is_in(self, recipe: Recipe) -> Bool {
  match self {
    :allergen(allergen) => recipe.has(allergen)
    :unknown => recipe.is_unknown()
  }
}

// Every order has what's in `contains`, and only some have what's in `depends`.
pub data Labels { contains: List<Allergen> = [], depends: List<Allergen> = [], has_unknown: Bool }

// This is for a recipe that can be made.
pub fn labels(recipe: Recipe, terms: Terms) -> Labels {
  var found = Labels { has_unknown: orders_of(recipe, terms, :unknown).some_have_it }
  for allergen in Allergen.all {
    orders = orders_of(recipe, terms, :allergen(allergen))
    if not orders.some_lack_it {
      found.contains.push(allergen)
    } else if orders.some_have_it {
      found.depends.push(allergen)
    }
  }

  found
}

// Neither is true of a recipe that has no complete order.
data Orders { some_have_it: Bool = false, some_lack_it: Bool = false }

fn orders_of(recipe: Recipe, terms: Terms, concern: Concern) -> Orders {
  if not terms.allows(recipe) { return Orders {} }

  var open = 0, free = 0, is_in_a_part = false
  for part in recipe.parts {
    inner = orders_of(part, terms, concern)
    if inner.some_have_it or inner.some_lack_it { open += 1 }
    if inner.some_lack_it { free += 1 }
    if inner.some_have_it { is_in_a_part = true }
  }

  // A rule always has room for one pick, so any part that's open is in some order.
  is_own = concern.is_in(recipe)
  Orders {
    some_have_it: open >= recipe.least() and (is_own or is_in_a_part),
    some_lack_it: free >= recipe.least() and not is_own,
  }
}

// `from` names what brings it.
pub data Warning { key concern: Concern, from: List<Text> }

// Lists an order's allergens, and then whatever is unknown in it.
pub fn warnings(recipe: Recipe, order: Order) -> List<Warning> {
  var found = List<Warning>()
  for concern in Allergen.all.map(it => Concern.allergen(it)) + [Concern.unknown] {
    var names = Set<Text>()
    add_sources(recipe, order, concern, edit names)
    if not names.is_empty() { found.push(Warning { concern, from: names.keys() }) }
  }

  found
}

fn add_sources(recipe: Recipe, order: Order, concern: Concern, edit names: Set<Text>) {
  if concern.is_in(recipe) { names.add(recipe.name) }
  for at, part in recipe.parts {
    if order.picks[at] is some(pick) { add_sources(part, pick, concern, edit names) }
  }
}
