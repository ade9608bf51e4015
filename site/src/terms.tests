import ./fixtures { choice, curry, dish, food, grill, out_of, sauce, supper }

test "pick two needs two options to be left" {
  expect can_make(grill(), out_of(["Squid", "Prawn"]))
  expect not can_make(grill(), out_of(["Squid", "Prawn", "Corn"]))
}

test "an optional choice with nothing left doesn't stop a dish" {
  expect can_make(grill(), out_of(["Peanuts"]))
}

test "an ingredient's loss goes up through a sauce to the dish, and stops at a choice" {
  expect not can_make(curry(), out_of(["Coconut"]))
  expect can_make(supper(), out_of(["Coconut"]))
  expect not can_make(supper(), out_of(["Coconut", "Squid", "Prawn", "Corn"]))
}

test "shrimp deep in a sauce isn't vegetarian" {
  expect can_make(curry(), out_of([]).for_vegetarian())
  expect can_make(curry(), out_of(["Miso"]))
  expect not can_make(curry(), out_of(["Miso"]).for_vegetarian())
}

test "what nobody has described or checked can be sold, but not as vegetarian" {
  extras = choice("Extras", 0, 1, [food("Lime", :plant)])
  unknowns = [
    dish("Burger", 90, []),
    dish("Burger", 90, [extras]),
    dish("Soup", 60, [food("Cube", :unchecked)]),
    dish("Larb", 90, [food("Mild", :request), extras]),
    dish("Larb", 90, [food("Lime", :plant), sauce("Dressing", [food("Mild", :request)])]),
    dish("Larb", 90, [choice("Herbs", 1, 1, [food("Mint", :plant), food("Plain", :request)])]),
  ]
  for unknown in unknowns {
    expect can_make(unknown, Terms {})
    expect not can_make(unknown, Terms {}.for_vegetarian())
  }
}

test "a request doesn't stop a dish that lists its food from being vegetarian" {
  (mint, plain) = (food("Mint", :plant), food("Plain", :request))
  vegetarian = Terms {}.for_vegetarian()
  expect can_make(dish("Tea", 30, [mint, plain]), vegetarian)
  expect can_make(dish("Tea", 30, [choice("Herbs", 2, 2, [mint, plain])]), vegetarian)
}
