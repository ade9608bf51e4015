// What the dialog says about one order's allergens.
import ./allergens { Allergen }
import ./concerns { Concern, is_on_plate }
import ./order { Order }
import ./recipe { Recipe }

// `unknown_for` names whatever may have any allergen.
pub data OrderAllergens { known: List<KnownAllergen>, unknown_for: List<Text> }

// `from` names what brings it.
pub data KnownAllergen { key allergen: Allergen, from: List<Text> }

pub fn OrderAllergens.is_empty(self) -> Bool { @known.is_empty() and @unknown_for.is_empty() }

pub fn order_allergens(recipe: Recipe, order: Order) -> OrderAllergens {
  claim every allergen: Allergen {
    (any it in result.known { it.allergen == allergen })
      == is_on_plate(:allergen(allergen), recipe, order)
  }

  claim result.unknown_for.is_empty() == not is_on_plate(:unknown, recipe, order)

  var known = List<KnownAllergen>()
  for allergen in Allergen.all {
    from = sources(recipe, order, :allergen(allergen))
    if not from.is_empty() { known.push(KnownAllergen { allergen, from }) }
  }

  OrderAllergens { known, unknown_for: sources(recipe, order, :unknown) }
}

fn sources(recipe: Recipe, order: Order, concern: Concern) -> List<Text> {
  var names = Set<Text>()
  add_sources(recipe, order, concern, edit names)
  names.keys()
}

fn add_sources(recipe: Recipe, order: Order, concern: Concern, edit names: Set<Text>) {
  claim names.is_empty() == ((old names).is_empty() and not is_on_plate(concern, recipe, order))

  if concern.is_in(recipe) { names.add(recipe.name) }
  for at, part in recipe.parts {
    if order.picks[at] is some(pick) { add_sources(part, pick, concern, edit names) }
  }
}
