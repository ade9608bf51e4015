import ./fixtures { curry, grill, out_of, supper }

fn summary(terms: Terms) -> List<(Text, Int, Vegetarian)> {
  section = Recipe { id: 1, name: "All", kind: :section, parts: [supper(), grill(), curry()] }
  listings(section, terms).map(it => (it.recipe.name, it.price, it.vegetarian))
}

test "a section loses only what can't be completed, and keeps its order" {
  expect summary(out_of(["Coconut", "Corn"])) == [("Supper", 380, :no), ("Grill", 250, :no)]
}

test "a vegetarian menu has the vegetarian prices" {
  terms = out_of(["Tofu"]).for_vegetarian()
  expect summary(terms) == [("Supper", 315, :by_choice(315)), ("Curry", 135, :by_choice(135))]
}

test "a dish with only vegetarian options left is just vegetarian" {
  expect vegetarian_label(curry(), out_of(["Shrimp"])) == :always
}
