import ./fixtures { choice, curry, dish, food, grill, out_of, supper }
import ./model { every_plate, random_day }

fn advice(recipe: Recipe, sold_out: [Str]) -> List<Text> {
  tips(recipe, out_of(sold_out)).map(tip => tip.text())
}

test "only the choices that matter get a tip" {
  expect advice(grill(), []) == ["Skewers: Corn and Tofu"]
}

test "a tip goes down into the options' own choices" {
  expect advice(supper(), [])
    == ["Main: Grill (Skewers: Corn and Tofu) or Curry (Paste: Jay paste)"]
  expect advice(supper(), ["Corn"]) == ["Main: Curry (Paste: Jay paste)"]
}

test "a tip names the dish that its choice is in, when a set includes that dish" {
  both = Recipe { ..supper(), parts: [grill(), curry()] }
  expect advice(both, []) == ["Grill, Skewers: Corn and Tofu", "Curry, Paste: Jay paste"]
}

test "an optional choice with nothing vegetarian has to be skipped" {
  rice = dish("Rice", 40, [food("Grain", :plant), choice("Top", 0, 1, [food("Pork", :meat)])])
  expect advice(rice, []) == ["Top: none"]
}

test "a dish is always vegetarian once its last meat option has run out" {
  expect not is_always_vegetarian(grill(), out_of(["Prawn"]))
  expect is_always_vegetarian(grill(), out_of(["Prawn", "Squid"]))
  expect advice(grill(), ["Prawn", "Squid"]).is_empty()
}

// Says whether a plate keeps to the tips. The random recipes' ids are all different.
fn follows(ids: [Id], given: [Tip], dish: Recipe) -> Bool {
  given.all(tip => {
    picked = part_with_id(dish, tip.choice)?.parts.filter(part => ids.has(part.id)) else []
    picked.all(
      part => tip.options.any(safe => safe.id == part.id and follows(ids, safe.tips, dish))
    )
  })
}

fn part_with_id(recipe: Recipe, id: Id) -> Recipe? {
  if recipe.id == id { return recipe }
  recipe.parts.filter_map(part => part_with_id(part, id)).first()
}

test "the orders that follow the tips are exactly the vegetarian ones" (seed: u32) {
  (recipe, terms) = random_day(seed)
  plates = every_plate(recipe, terms.sold_out)
  if not plates.any(plate => plate.is_vegetarian) { return }

  expect is_always_vegetarian(recipe, terms) == plates.all(plate => plate.is_vegetarian)
  given = tips(recipe, terms)
  for plate in plates {
    expect follows(plate.ids, given, recipe) == plate.is_vegetarian
  }
}
