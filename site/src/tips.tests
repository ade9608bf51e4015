import ./fixtures { choice, curry, dish, food, grill, out_of, supper }
import ./model { every_plate, random_days, random_guests }

fn advice(recipe: Recipe, sold_out: [Str]) -> List<Text> {
  tips(recipe, Aim.vegetarian(out_of(sold_out))).map(tip => tip.text())
}

test "only the choices that matter get a tip" {
  expect advice(grill(), []) == ["Skewers: Corn and Tofu"]
}

test "a tip goes down into the options' own choices" {
  expect advice(supper(), [])
    == ["Main: Grill (Skewers: Corn and Tofu) or Curry (Paste: Jay paste)"]
  expect advice(supper(), ["Corn"]) == ["Main: Curry (Paste: Jay paste)"]
}

test "a tip names the dish that its choice is in, when a set includes that dish" {
  both = Recipe { ..supper(), parts: [grill(), curry()] }
  expect advice(both, []) == ["Grill, Skewers: Corn and Tofu", "Curry, Paste: Jay paste"]
}

test "an optional choice with nothing vegetarian has to be skipped" {
  rice = dish("Rice", 40, [food("Grain", :plant), choice("Top", 0, 1, [food("Pork", :meat)])])
  expect advice(rice, []) == ["Top: none"]
}

fn wording(least: Size, most: Size, names: [Str]) -> List<Text> {
  options = names.map(name => food(name, :plant)) + [food("Pork", :meat)]
  advice(choice("Side", least, most, options), [])
}

test wording {
  0, 1, ["Corn", "Rice"]         => ["Side: Corn, Rice or none"]
  1, 1, ["Corn"]                 => ["Side: Corn"]
  1, 2, ["Corn", "Rice", "Taro"] => ["Side: Corn, Rice or Taro"]
  2, 2, ["Corn", "Rice", "Taro"] => ["Side: pick 2 of Corn, Rice and Taro"]
  2, 3, ["Corn", "Rice", "Taro"] => ["Side: pick 2 to 3 of Corn, Rice and Taro"]
  3, 4, ["Corn", "Rice", "Taro"] => ["Side: Corn, Rice and Taro"]
}

test "a dish is always vegetarian once its last meat option has run out" {
  expect not always_suits(grill(), Aim.vegetarian(out_of(["Prawn"])))
  expect always_suits(grill(), Aim.vegetarian(out_of(["Prawn", "Squid"])))
  expect advice(grill(), ["Prawn", "Squid"]).is_empty()
}

// Says whether an order keeps to each tip, wherever it meets that tip's choice.
fn keeps_to(order: Order, given: [Tip]) -> Bool {
  picked = order.picks.filter_map(pick => pick)
  if order.kind is not :choice(_) { return picked.all(part => keeps_to(part, given)) }
  given
    .filter(tip => tip.choice == order.id)
    .all(
      tip => picked.all(
        part => tip.options.any(safe => safe.id == part.id and keeps_to(part, safe.tips))
      )
    )
}

test "the orders that follow the tips are exactly the vegetarian ones" (seed: u32) {
  for (recipe, terms) in random_days(seed) {
    plates = every_plate(recipe, terms.sold_out)
    if not plates.any(plate => plate.is_vegetarian) { continue }

    aim = Aim.vegetarian(terms)
    expect always_suits(recipe, aim) == plates.all(plate => plate.is_vegetarian)
    given = tips(recipe, aim)
    for plate in plates { expect keeps_to(plate.order, given) == plate.is_vegetarian }
  }
}

test "of the orders that a guest is offered, just those that suit her follow the tips" (seed: u32) {
  for (recipe, terms) in random_guests(seed) {
    for aim in [Aim.vegetarian(terms), Aim.from_whole_menu(terms)] {
      plates = every_plate(recipe, terms.sold_out).filter(plate => plate.suits(aim.offered.needs))
      if not plates.any(plate => plate.suits(aim.wanted.needs)) { continue }

      given = tips(recipe, aim)
      for plate in plates {
        expect keeps_to(plate.order, given) == plate.suits(aim.wanted.needs)
      }
    }
  }
}
