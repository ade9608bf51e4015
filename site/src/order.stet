// An order says which parts of a recipe go on the plate, at every level.
import ./recipe { Id, Kind, Price, Recipe }
import ./terms { Terms }

// `picks` has a place for each of the recipe's parts, which is none if that part is left out.
pub data Order { id: Id, name: Text, kind: Kind, price: Price, picks: List<Order?> }

pub fn Order.of(recipe: Recipe, take picks: List<Order?>) -> Order {
  Order { id: recipe.id, name: recipe.name, kind: recipe.kind, price: recipe.price, picks }
}

pub fn Order.is_for(self, recipe: Recipe) -> Bool {
  @id == recipe.id
    and @name == recipe.name
    and @kind == recipe.kind
    and @price == recipe.price
    and @picks.size == recipe.parts.size
}

pub fn count_picks(picks: [Order?]) -> Size { picks.count(pick => pick is not none) }

// This is what the page's rules mean by a complete order: the terms allow everything in it, and
// each choice in it has as many picks as its rule asks for.
pub spec fn is_complete(recipe: Recipe, order: Order, terms: Terms) -> Bool {
  order.is_for(recipe)
    and terms.allows(recipe)
    and recipe.least() <= count_picks(order.picks) <= recipe.most()
    and every i in 0..recipe.parts.size {
      if order.picks[i] is some(pick) { is_complete(recipe.parts[i], pick, terms) }
    }
}

pub spec fn cost(order: Order) -> Int {
  claim result >= 0

  order.price + order.picks.sum(pick => if pick is some(part) { cost(part) } else { 0 })
}

pub fn Order.total(self) -> Int {
  claim result == cost(self)

  var total: Int = @price
  for pick in @picks {
    if pick is some(part) { total += part.total() }
  }

  total
}
