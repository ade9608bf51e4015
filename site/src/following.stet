// What a guest gets by following the printed menu and its advice, whatever her diet and the
// allergens that she avoids. One choice may be in several places in a recipe, and the guest keeps
// to the first line that names it, wherever it is.
import ./book { Book, is_from }
import ./card { ShownChoice, are_shown_as, is_offered_as, is_shown_as, open_choices }
import ./cheapest { complete_can_be_made }
import ./order { Order, cost, count_picks, is_complete }
import ./recipe { Id, Recipe }
import ./soundness { has_good_lines, has_good_stand_ins }
import ./terms { Aim, Terms, count_makeable, is_makeable }
import ./tips {
  Tip, any_order_suits, are_tips_for, has_no_pitfall, is_advice_for, is_tip_for, risky_choices,
}

part proofs/adding_up
part proofs/following

// The guest takes the fixed parts on trust. Where there's a tip they go by that alone, and know
// nothing of the pantry. At any other choice they pick as they like from what's offered.
pub spec fn follows(recipe: Recipe, order: Order, given: [Tip], offered: Terms) -> Bool {
  if not order.is_for(recipe) { return false }
  if not recipe.is_choice() {
    return every i in 0..recipe.parts.size {
      order.picks[i] is some(pick) and follows(recipe.parts[i], pick, given, offered)
    }
  }

  tip = given.first_where(it => it.choice == recipe.id)
    else return is_complete(recipe, order, offered)
  tip.rule.least <= count_picks(order.picks) <= tip.rule.most and every i in 0..recipe.parts.size {
    if order.picks[i] is some(pick) {
      tip.options.first_where(it => it.id == recipe.parts[i].id) is some(option)
        and follows(recipe.parts[i], pick, option.tips, offered)
    }
  }
}

// Following the advice gives a complete order that suits and is in stock, and the advice rules out
// no such order. `given` is what `tips` is proved to return.
pub proof fn the_advice_is_right(book: Book, recipe: Recipe, given: [Tip], order: Order, aim: Aim) {
  require is_from(book, recipe) and is_makeable(recipe, aim.wanted)
  require are_tips_for(given, risky_choices(recipe, aim), aim)
  claim follows(recipe, order, given, aim.offered) == is_complete(recipe, order, aim.wanted)

  risky_are_from(book, recipe, aim)
  advice_covers(book, recipe, given, risky_choices(recipe, aim), order, aim)
}

// The guest picks among the printed options, as many as the printed rule says, and skips a choice
// that isn't printed. Inside an option that has a dish of its own on the menu, a vegetarian or a
// vegan follows its tips, and anyone else picks from what that dish has on her menu.
pub spec fn keeps_to(
  recipe: Recipe,
  order: Order,
  shown: [ShownChoice],
  terms: Terms,
  on_menu: Set<Id>,
) -> Bool {
  if not order.is_for(recipe) { return false }
  if not recipe.is_choice() {
    return every i in 0..recipe.parts.size {
      order.picks[i] is some(pick) and keeps_to(recipe.parts[i], pick, shown, terms, on_menu)
    }
  }

  line = shown.first_where(it => it.id == recipe.id) else return count_picks(order.picks) == 0
  line.rule.least <= count_picks(order.picks) <= line.rule.most
    and every i in 0..recipe.parts.size {
      if order.picks[i] is some(pick) {
        is_printed_pick(recipe.parts[i], pick, line, terms, on_menu)
      }
    }
}

pub spec fn is_printed_pick(
  part: Recipe,
  pick: Order,
  line: ShownChoice,
  terms: Terms,
  on_menu: Set<Id>,
) -> Bool {
  option = line.options.first_where(it => it.id == part.id) else return false
  if not on_menu.has(part.id) {
    keeps_to(part, pick, option.choices, terms, on_menu)
  } else if terms.needs.has_diet() {
    follows(part, pick, option.tips, terms.for_anyone())
  } else {
    is_complete(part, pick, terms)
  }
}

// On any menu, the orders that keep to a dish's printed choices are exactly its complete ones.
// `shown` is what `shown_choices` is proved to return.
pub proof fn the_printed_choices_are_right(
  book: Book,
  recipe: Recipe,
  shown: [ShownChoice],
  order: Order,
  terms: Terms,
  on_menu: Set<Id>,
) {
  require is_from(book, recipe) and is_makeable(recipe, terms)
  require are_shown_as(shown, open_choices(recipe, terms), terms, on_menu)
  claim keeps_to(recipe, order, shown, terms, on_menu) == is_complete(recipe, order, terms)

  open_are_from(book, recipe, terms)
  choices_cover(book, recipe, shown, open_choices(recipe, terms), order, terms, on_menu)
}

// A dish of its own on the menu, and the choices that are printed under it.
pub data PrintedDish { recipe: Recipe, choices: List<ShownChoice> }

pub spec fn is_paper_of(
  book: Book,
  paper: Map<Id, PrintedDish>,
  terms: Terms,
  on_menu: Set<Id>,
) -> Bool {
  every id: Id {
    if paper.get(id) is some(dish) {
      on_menu.has(id)
        and dish.recipe.id == id
        and is_from(book, dish.recipe)
        and are_shown_as(dish.choices, open_choices(dish.recipe, terms), terms, on_menu)
    } else {
      not on_menu.has(id)
    }
  }
}

// What a guest adds up for an order's picks, from the paper alone.
pub spec fn printed_extras(order: Order, shown: [ShownChoice], paper: Map<Id, PrintedDish>) -> Int {
  choice: Id? = if order.kind is :choice(_) { order.id } else { none }
  order.picks.sum(it => if it is some(pick) { read_off(pick, choice, shown, paper) } else { 0 })
}

// An option's own picks are looked up under its dish, if it has one, and otherwise where it stands.
pub spec fn read_off(
  pick: Order,
  choice: Id?,
  shown: [ShownChoice],
  paper: Map<Id, PrintedDish>,
) -> Int {
  id = choice else return printed_extras(pick, shown, paper)
  line = shown.first_where(it => it.id == id) else return 0
  option = line.options.first_where(it => it.id == pick.id) else return 0
  dish = paper.get(pick.id) else return option.extra + printed_extras(pick, option.choices, paper)
  option.extra + printed_extras(pick, dish.choices, paper)
}

// On any menu, the base price plus the printed extra of each pick is what the order costs.
pub proof fn the_printed_extras_add_up(
  book: Book,
  recipe: Recipe,
  shown: [ShownChoice],
  paper: Map<Id, PrintedDish>,
  order: Order,
  terms: Terms,
  on_menu: Set<Id>,
) {
  require every _, entry in book.entries { has_good_lines(book, entry) }
  require has_good_stand_ins(book)
  require is_from(book, recipe) and recipe.kind is not (:menu | :section)
  require are_shown_as(shown, open_choices(recipe, terms), terms, on_menu)
  require is_paper_of(book, paper, terms, on_menu) and is_complete(recipe, order, terms)
  claim recipe.price + printed_extras(order, shown, paper) == cost(order)

  open_are_from(book, recipe, terms)
  extras_cover(book, recipe, shown, open_choices(recipe, terms), paper, order, terms, on_menu)
}
