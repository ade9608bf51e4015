// What today's pantry has done to one recipe. The ripple's picture and its lists both go by this.
import ./book { Book, Line }
import ./listing { starting_price }
import ./recipe { Recipe }
import ./terms { Terms, can_make, waits_for_draft }

pub type Impact = off | on(rise: Rise?, is_vegetarian_lost: Bool)

// The starting price with a full pantry, and today's, which is higher. It's the vegetarian
// version's only if the recipe's own hasn't risen.
pub data Rise { was: Int, now: Int, is_vegetarian: Bool }

// `recipe` is as it's made today, and `full` is the restocked book. It's none for whatever waits
// for a draft, which the ripple leaves out.
pub fn impact_on(recipe: Recipe, full: Book, today: Terms) -> Impact? {
  if waits_for_draft(recipe) { return none }
  if not can_make(recipe, today) { return :off }

  // A stand-in may not be vegetarian, so the recipe is compared with the one that has no swaps.
  usual = full.write_out(Line { part: recipe.id, price: recipe.price })
  rise = price_rise(usual, recipe, today)
  if not can_make(usual, Terms {}.for_vegetarian()) { return :on(rise, is_vegetarian_lost: false) }

  vegetarian = today.for_vegetarian()
  if not can_make(recipe, vegetarian) { return :on(rise, is_vegetarian_lost: true) }
  :on(rise else price_rise(usual, recipe, vegetarian), is_vegetarian_lost: false)
}

fn price_rise(usual: Recipe, recipe: Recipe, terms: Terms) -> Rise? {
  was = try starting_price(usual, Terms { needs: terms.needs })
  now = try starting_price(recipe, terms)
  if now > was { Rise { was, now, is_vegetarian: terms.needs.is_vegetarian } } else { none }
}
