import ./model { every_plate, random_guests }

test "an order's allergens are just what's in it" (seed: u32) {
  for (recipe, terms) in random_guests(seed) {
    for plate in every_plate(recipe, terms.sold_out) {
      found = order_allergens(recipe, plate.order)
      expect found.known.map(it => it.allergen)
        == Allergen.all.filter(it => plate.allergens.has(it))
      expect found.unknown_for.is_empty() == not plate.has_unknown
    }
  }
}
