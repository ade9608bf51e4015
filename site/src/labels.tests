import ./fixtures { avoiding, choice, dish, food, out_of, ticked }
import ./model { every_plate, random_guests }

fn skewers(least: Size) -> Recipe {
  options = [
    ticked("Squid", :seafood, [:shellfish]),
    ticked("Prawn", :seafood, [:shellfish, :soy]),
    ticked("Corn", :plant, []),
  ]
  dish("Grill", 60, [choice("Skewers", least, 2, options)])
}

test "pick two contains an allergen if too few options are free of it" {
  expect labels(skewers(1), Terms {}) == Labels { depends: [:shellfish, :soy], has_unknown: false }
  expect labels(skewers(2), Terms {})
    == Labels { contains: [:shellfish], depends: [:soy], has_unknown: false }
}

test "what's unknown is asked about, and isn't taken for any one allergen" {
  side = choice("Side", 1, 1, [ticked("Egg", :egg_or_dairy, [:egg]), food("Rice", :plant)])
  plate = dish("Plate", 50, [side])
  expect labels(plate, Terms {}) == Labels { depends: [:egg], has_unknown: true }
  expect labels(plate, out_of(["Rice"])) == Labels { contains: [:egg], has_unknown: false }
  expect labels(plate, avoiding([:soy])) == Labels { contains: [:egg], has_unknown: false }
}

test "the labels match a list of every order" (seed: u32) {
  for (recipe, hers) in random_guests(seed) {
    for terms in [hers.for_anyone(), hers] {
      plates = every_plate(recipe, terms.sold_out).filter(plate => plate.suits(terms.needs))
      if plates.is_empty() { continue }

      counts = Map.of(Allergen.all, it => (it, plates.count(plate => plate.allergens.has(it))))
      expect labels(recipe, terms) == Labels {
        contains: Allergen.all.filter(it => counts[it] == plates.size),
        depends: Allergen.all.filter(it => 0 < counts[it] < plates.size),
        has_unknown: plates.any(plate => plate.has_unknown),
      }
    }
  }
}
