// A few small recipes that the rules' tests share. Each thing's id comes from its name.
import ./allergens { Allergen }
import ./needs { Needs }
import ./recipe { Id, Price, Recipe, Rule, Source }
import ./terms { Terms }

pub fn id_of(name: Str) -> Id {
  var hash = 0
  for byte in name.bytes { hash = (hash * 131 + byte) % 1_000_000_007 }
  hash
}

pub fn out_of(names: [Str]) -> Terms { Terms { sold_out: Set.of(names.map(name => id_of(name))) } }

pub fn food(name: Str, source: Source, price: Price = 0) -> Recipe {
  Recipe { id: id_of(name), name, kind: :ingredient(source), price }
}

pub fn ticked(name: Str, source: Source, allergens: List<Allergen>) -> Recipe {
  Recipe { ..food(name, source), allergens }
}

pub fn avoiding(avoided: List<Allergen>) -> Terms { Terms { needs: Needs { avoided } } }

pub fn sauce(name: Str, parts: List<Recipe>, price: Price = 0) -> Recipe {
  Recipe { id: id_of(name), name, kind: :sauce, price, parts }
}

pub fn dish(name: Str, price: Price, parts: List<Recipe>) -> Recipe {
  Recipe { id: id_of(name), name, kind: :dish, price, parts }
}

pub fn choice(name: Str, least: Size, most: Size, parts: List<Recipe>) -> Recipe {
  Recipe { id: id_of(name), name, kind: :choice(Rule { least, most }), parts }
}

// The cheapest skewers aren't listed first, so taking the first two gives a wrong price.
pub fn grill() -> Recipe {
  dish("Grill", 200, [
    choice("Skewers", 2, 2, [
      food("Prawn", :seafood, price: 60),
      food("Squid", :seafood, price: 10),
      food("Corn", :plant, price: 25),
      food("Tofu", :plant, price: 40),
    ]),
    choice("Topping", 0, 1, [food("Peanuts", :plant, price: 5)]),
  ])
}

// The shrimp is three levels down, in the house paste.
pub fn curry() -> Recipe {
  dish("Curry", 120, [
    sauce("Coconut milk", [food("Coconut", :plant)]),
    choice("Paste", 1, 1, [
      sauce("House paste", [food("Chilli", :plant), sauce("Kapi", [food("Shrimp", :seafood)])]),
      sauce("Jay paste", [food("Chilli", :plant), food("Miso", :plant)], price: 15),
    ]),
  ])
}

pub fn supper() -> Recipe {
  mains = choice("Main", 1, 1, [Recipe { ..grill(), price: 30 }, Recipe { ..curry(), price: 0 }])
  Recipe { id: id_of("Supper"), name: "Supper", kind: :set, price: 300, parts: [mains] }
}
