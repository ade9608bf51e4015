import ./fixtures { curry, dish, food, grill, out_of, sauce }
import ./model { random_days }
import ./needs { Needs }

test "a reason says where the missing thing goes" {
  expect why_not(curry(), out_of(["Coconut"])) == ["We're out of Coconut (in Coconut milk)."]
  expect why_not(curry(), out_of(["Curry"])) == ["We're out of Curry."]
}

test "each obstacle is named, since mending one wouldn't be enough" {
  expect why_not(curry(), out_of(["Coconut", "Chilli"]))
    == ["We're out of Coconut (in Coconut milk).", "Paste has no option today."]
}

test "a choice that's short says what's left" {
  expect why_not(grill(), out_of(["Corn"]).for_vegetarian())
    == ["Skewers needs 2 vegetarian options, and has only Tofu."]
}

test "a vegetarian is told what's hidden, and what isn't known" {
  jam = sauce("Jam", [food("Shrimp", :seafood)])
  soup = dish("Soup", 0, [sauce("Broth", [jam]), jam, food("Cube", :unchecked), sauce("Oil", [])])
  expect why_not(soup, out_of([]).for_vegetarian()) == [
    "Shrimp isn't vegetarian (in Jam, in Broth).",
    "Cube hasn't been checked.",
    "Oil has no ingredients listed.",
  ]
}

test "a dish that lists only a request is told apart from one that lists nothing" {
  larb = dish("Larb", 90, [food("Mild", :request)])
  expect why_not(larb, out_of([]).for_vegetarian()) == ["Larb has no fixed ingredients listed."]
}

test "there's a reason exactly when a recipe can't be made" (seed: u32, needs: Needs) {
  for (recipe, day) in random_days(seed) {
    terms = Terms { ..day, needs }
    expect why_not(recipe, terms).is_empty() == can_make(recipe, terms)
  }
}
