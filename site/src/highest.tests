import ./model { every_plate, random_days }

test "the highest price matches a list of every order" (seed: u32) {
  for (recipe, terms) in random_days(seed) {
    dearest = every_plate(recipe, terms.sold_out).map(plate => plate.price).max() else continue
    expect highest_price(recipe, terms) == dearest
  }
}
