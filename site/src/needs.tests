import ./fixtures { choice, dish, food, sauce, ticked }

// Says whether it suits a vegetarian, a vegan, and a guest who avoids soy.
fn suits(recipe: Recipe) -> List<Bool> {
  guests = [Needs { is_vegetarian: true }, Needs { is_vegan: true }, Needs { avoided: [:soy] }]
  guests.map(needs => needs.admit(recipe))
}

test suits {
  ticked("Lime", :plant, [])                          => [true, true, true]
  ticked("Tofu", :plant, [:soy])                      => [true, true, false]
  ticked("Noodles", :plant, [:egg])                   => [true, false, true]
  ticked("Bread", :plant, [:dairy])                   => [true, false, true]
  ticked("Honey", :egg_or_dairy, [])                  => [true, false, true]
  ticked("Stock", :plant, [:fish])                    => [false, false, true]
  ticked("Extra salty", :request, [:shellfish, :soy]) => [false, false, false]
  ticked("Pork", :meat, [])                           => [false, false, true]
  ticked("Cube", :unchecked, [])                      => [false, false, true]
  food("Lime", :plant)                                => [true, true, false]
  food("Mild", :request)                              => [true, true, true]
  sauce("Oil", [])                                    => [false, false, false]
}

test "a dish that could be ordered with no listed food is unknown" {
  (mint, plain) = (ticked("Mint", :plant, []), food("Plain", :request))
  expect dish("Tea", 30, [plain, choice("Herbs", 0, 1, [mint])]).is_unknown()
  expect dish("Tea", 30, [choice("Herbs", 1, 1, [mint, plain])]).is_unknown()
  expect not dish("Tea", 30, [choice("Herbs", 2, 2, [mint, plain])]).is_unknown()
}
