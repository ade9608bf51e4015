part of following

// Only a choice charges for a part, and it has one price for each.
proof fn part_has_one_price(book: Book, recipe: Recipe, at: Size, twin: Recipe) {
  require every _, entry in book.entries { has_good_lines(book, entry) }
  require has_good_stand_ins(book)
  require is_from(book, recipe) and is_from(book, twin) and twin.id == recipe.id
  require recipe.kind is not (:menu | :section) and at < recipe.parts.size
  claim is_from(book, recipe.parts[at]) and recipe.parts[at].kind is not (:menu | :section)
  claim recipe.is_choice() or recipe.parts[at].price == 0
  claim every other in twin.parts {
    if other.id == recipe.parts[at].id { other.price == recipe.parts[at].price }
  }
}

proof fn extras_sum_up(
  picks: [Order?],
  choice: Id?,
  shown: [ShownChoice],
  paper: Map<Id, PrintedDish>,
) {
  require every i in 0..picks.size {
    if picks[i] is some(pick) { read_off(pick, choice, shown, paper) == cost(pick) }
  }

  claim picks.sum(it => if it is some(pick) { read_off(pick, choice, shown, paper) } else { 0 })
    == picks.sum(it => if it is some(pick) { cost(pick) } else { 0 })

  if picks.size > 0 { extras_sum_up(picks[..picks.size - 1], choice, shown, paper) }
}

// As in `choices_cover`, `printed` has the choices of all the lines in `shown`.
proof fn extras_cover(
  book: Book,
  recipe: Recipe,
  shown: [ShownChoice],
  printed: [Recipe],
  paper: Map<Id, PrintedDish>,
  order: Order,
  terms: Terms,
  on_menu: Set<Id>,
) {
  require every _, entry in book.entries { has_good_lines(book, entry) }
  require has_good_stand_ins(book)
  require is_from(book, recipe) and recipe.kind is not (:menu | :section)
  require are_shown_as(shown, printed, terms, on_menu) and every it in printed { is_from(book, it) }
  require are_named_in(open_choices(recipe, terms), printed)
  require is_paper_of(book, paper, terms, on_menu) and is_complete(recipe, order, terms)
  claim recipe.price + printed_extras(order, shown, paper) == cost(order)

  choice: Id? = if order.kind is :choice(_) { order.id } else { none }
  prove every i in 0..order.picks.size {
    if order.picks[i] is some(pick) { read_off(pick, choice, shown, paper) == cost(pick) }
  } by {
    if order.picks[i] is some(pick) {
      part = recipe.parts[i]
      part_has_one_price(book, recipe, i, recipe)
      complete_can_be_made(part, pick, terms)
      if not recipe.is_choice() {
        extras_cover(book, part, shown, printed, paper, pick, terms, on_menu)
      } else if shown.find_where(it => it.id == recipe.id) is some(at) {
        prove shown.first_where(it => it.id == recipe.id) == shown[at]
        prove is_shown_as(shown[at], printed[at], terms, on_menu)
        same_everywhere(book, recipe, printed[at])
        parts_are_from(book, printed[at])
        part_has_one_price(book, recipe, i, printed[at])
        makeable_everywhere(book, part, printed[at].parts[i], terms)
        left = printed[at].parts.filter(it => is_makeable(it, terms))
        prove left.has(printed[at].parts[i])
        prove every j in 0..left.size { shown[at].options[j].id == left[j].id }
        if shown[at].options.find_where(it => it.id == part.id) is some(j) {
          option = shown[at].options[j]
          prove shown[at].options.first_where(it => it.id == pick.id) == option
          prove is_offered_as(option, left[j], terms, on_menu)
          prove option.extra == part.price
          dish = paper.get(part.id) else PrintedDish { recipe: left[j], choices: option.choices }
          open_everywhere(book, part, dish.recipe, terms)
          open_are_from(book, dish.recipe, terms)
          inner = open_choices(dish.recipe, terms)
          extras_cover(book, part, dish.choices, inner, paper, pick, terms, on_menu)
          prove read_off(pick, choice, shown, paper) == cost(pick)
        } else {
          prove false
        }
      } else {
        prove open_choices(recipe, terms) == [recipe]
        prove false
      }
    }
  }

  extras_sum_up(order.picks, choice, shown, paper)
}
