import ./fixtures { choice, curry, dish, food, grill, out_of, supper }
import ./listing { starting_price }
import ./model { every_plate, random_days, random_guests }
import ./terms { can_make }

test "pick two starts at the two cheapest that are left, with no optional topping" {
  expect starting_price(grill(), out_of([])) == 200 + 10 + 25
  expect starting_price(grill(), out_of(["Squid"])) == 200 + 25 + 40
  expect starting_price(grill(), out_of(["Squid", "Corn"])) == 200 + 40 + 60
  expect starting_price(grill(), out_of(["Squid", "Corn", "Tofu"])) is none
}

test "a set's price includes the choices inside its dishes" {
  expect starting_price(supper(), out_of([])) == 300
  expect starting_price(supper(), out_of(["Shrimp"])) == 300 + 15
  expect starting_price(supper(), out_of(["Coconut"])) == 300 + 30 + 10 + 25
}

test "a vegetarian version has a starting price of its own" {
  expect starting_price(curry(), out_of([]).for_vegetarian()) == 120 + 15
}

test "a free option that forces a dear choice isn't the cheapest" {
  salad = dish("Salad", 0, [choice("With", 1, 1, [food("Crab", :seafood, price: 90)])])
  side = choice("Side", 1, 1, [salad, food("Rice", :plant, price: 20)])
  expect starting_price(side, out_of([])) == 20
}

test "a tie goes to the option that's listed first" {
  side = choice("Side", 1, 1, [food("Rice", :plant), food("Noodles", :plant)])
  expect cheapest(side, out_of([]))?.picks.map(pick => pick is not none) == [true, false]
}

test "starting prices match a list of every order" (seed: u32) {
  for (recipe, terms) in random_days(seed) {
    plates = every_plate(recipe, terms.sold_out)
    expect can_make(recipe, terms) == not plates.is_empty()
    expect starting_price(recipe, terms) == plates.map(plate => plate.price).min()

    vegetarian = plates.filter(plate => plate.is_vegetarian).map(plate => plate.price)
    expect starting_price(recipe, terms.for_vegetarian()) == vegetarian.min()
  }
}

test "a guest's starting price is the lowest of the orders that suit her" (seed: u32) {
  for (recipe, terms) in random_guests(seed) {
    suitable = every_plate(recipe, terms.sold_out).filter(plate => plate.suits(terms.needs))
    expect can_make(recipe, terms) == not suitable.is_empty()
    expect starting_price(recipe, terms) == suitable.map(plate => plate.price).min()
  }
}
