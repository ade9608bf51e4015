// What a guest gets by following the vegetarian advice. One choice may be in several places in a
// recipe, and the guest keeps to the first tip that names it, wherever they meet it.
import ./book { Book, Line, is_written_out }
import ./cheapest { complete_can_be_made }
import ./order { Order, count_picks, is_complete }
import ./recipe { Recipe }
import ./terms { Terms, is_makeable }
import ./vegetarian {
  Tip, any_order_is_vegetarian, are_tips_for, has_no_pitfall, is_advice_for, is_tip_for,
  risky_choices,
}

part proofs/following

pub spec fn is_from(book: Book, recipe: Recipe) -> Bool {
  is_written_out(recipe, book, Line { part: recipe.id, price: recipe.price })
}

// The guest takes the fixed parts on trust. Where there's a tip they go by that alone, and know
// nothing of the pantry. At any other choice they pick as they like from what's on today.
pub spec fn follows(recipe: Recipe, order: Order, given: [Tip], today: Terms) -> Bool {
  if not order.is_for(recipe) { return false }
  if not recipe.is_choice() {
    return every i in 0..recipe.parts.size {
      order.picks[i] is some(pick) and follows(recipe.parts[i], pick, given, today)
    }
  }

  tip = given.first_where(it => it.choice == recipe.id)
    else return is_complete(recipe, order, today)
  tip.rule.least <= count_picks(order.picks) <= tip.rule.most and every i in 0..recipe.parts.size {
    if order.picks[i] is some(pick) {
      tip.options.first_where(it => it.id == recipe.parts[i].id) is some(option)
        and follows(recipe.parts[i], pick, option.tips, today)
    }
  }
}

// Following the advice gives a complete vegetarian order that's in stock, and the advice rules out
// no such order. `given` is what `tips` is proved to return.
pub proof fn the_advice_is_right(
  book: Book,
  recipe: Recipe,
  given: [Tip],
  order: Order,
  today: Terms,
) {
  require is_from(book, recipe) and is_makeable(recipe, today.for_vegetarian())
  require are_tips_for(given, risky_choices(recipe, today), today)
  claim follows(recipe, order, given, today) == is_complete(recipe, order, today.for_vegetarian())

  risky_are_from(book, recipe, today)
  advice_covers(book, recipe, given, risky_choices(recipe, today), order, today)
}
