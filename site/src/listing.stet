// What today's menu says about each thing on it.
import ./cheapest { cheapest, complete_can_be_made, is_cheapest }
import ./order { Order, cost, is_complete }
import ./recipe { Recipe }
import ./terms { Aim, Terms, is_makeable }
import ./tips { always_suits, any_order_suits }

// `by_choice` has the vegetarian version's starting price. An order that has something which the
// guest avoids counts neither way.
pub type Vegetarian = no | always | by_choice(price: Int)

pub data Listing { recipe: Recipe, price: Int, vegetarian: Vegetarian }

pub spec fn has_order(recipe: Recipe, terms: Terms) -> Bool {
  any order: Order { is_complete(recipe, order, terms) }
}

// Some complete order costs just this much, and none costs less.
pub spec fn starts_at(recipe: Recipe, price: Int, terms: Terms) -> Bool {
  any order: Order { is_cheapest(recipe, order, terms) and cost(order) == price }
}

pub spec fn is_true_label(label: Vegetarian, recipe: Recipe, terms: Terms) -> Bool {
  match label {
    :no => not has_order(recipe, terms.for_vegetarian())
    :by_choice(price) => starts_at(recipe, price, terms.for_vegetarian())
    :always => has_order(recipe, terms.for_vegetarian()) and every order: Order {
      if is_complete(recipe, order, terms.for_any_diet()) {
        is_complete(recipe, order, terms.for_any_diet().for_vegetarian())
      }
    }
  }
}

pub spec fn is_honest(listing: Listing, terms: Terms) -> Bool {
  starts_at(listing.recipe, listing.price, terms)
    and is_true_label(listing.vegetarian, listing.recipe, terms)
}

pub fn starting_price(recipe: Recipe, terms: Terms) -> Int? {
  claim (result is not none) == has_order(recipe, terms)
  claim (result is not none) == is_makeable(recipe, terms)
  claim if result is some(price) { starts_at(recipe, price, terms) }

  prove every order: Order {
    if is_complete(recipe, order, terms) { is_makeable(recipe, terms) }
  } by {
    complete_can_be_made(recipe, order, terms)
  }

  order = try cheapest(recipe, terms)
  order.total()
}

pub fn vegetarian_label(recipe: Recipe, terms: Terms) -> Vegetarian {
  claim is_true_label(result, recipe, terms)

  price = starting_price(recipe, terms.for_vegetarian()) else return :no
  aim = Aim.vegetarian(terms.for_any_diet())
  if not always_suits(recipe, aim) { return :by_choice(price) }

  prove every order: Order {
    if is_complete(recipe, order, terms.for_any_diet()) {
      is_complete(recipe, order, terms.for_any_diet().for_vegetarian())
    }
  } by {
    any_order_suits(recipe, order, aim)
  }

  :always
}

pub fn listing(recipe: Recipe, terms: Terms) -> Listing? {
  claim (result is not none) == has_order(recipe, terms)
  claim (result is not none) == is_makeable(recipe, terms)
  claim if result is some(found) { found.recipe == recipe and is_honest(found, terms) }

  price = try starting_price(recipe, terms)
  Listing { recipe, price, vegetarian: vegetarian_label(recipe, terms) }
}

// Lists exactly those of a section's dishes, or a choice's options, that have a complete order.
pub fn listings(outer: Recipe, terms: Terms) -> List<Listing> {
  claim result.map(it => it.recipe) == outer.parts.filter(part => has_order(part, terms))
  claim result.map(it => it.recipe) == outer.parts.filter(part => is_makeable(part, terms))
  claim every found in result { is_honest(found, terms) }

  var found = List<Listing>()
  for part in outer.parts {
    if listing(part, terms) is some(listed) { found.push(listed) }
  }

  found
}
