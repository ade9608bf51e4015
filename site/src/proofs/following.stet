part of following

// An entry is the same wherever it's used, apart from its price.
proof fn same_everywhere(book: Book, a: Recipe, b: Recipe) {
  require is_from(book, a) and is_from(book, b) and a.id == b.id
  claim a.name == b.name and a.kind == b.kind and a.parts == b.parts

  prove every i in 0..a.parts.size { a.parts[i] == b.parts[i] } by {
    same_everywhere(book, a.parts[i], b.parts[i])
  }
}

proof fn parts_are_from(book: Book, recipe: Recipe) {
  require is_from(book, recipe)
  claim every part in recipe.parts { is_from(book, part) }
}

proof fn risky_are_from(book: Book, recipe: Recipe, today: Terms) {
  require is_from(book, recipe)
  claim every choice in risky_choices(recipe, today) { is_from(book, choice) }

  prove every part in recipe.parts {
    every choice in risky_choices(part, today) { is_from(book, choice) }
  } by {
    risky_are_from(book, part, today)
  }
}

proof fn vegetarian_is_makeable(recipe: Recipe, today: Terms) {
  require is_makeable(recipe, today.for_vegetarian())
  claim is_makeable(recipe, today)

  prove every part in recipe.parts {
    if is_makeable(part, today.for_vegetarian()) { is_makeable(part, today) }
  } by {
    vegetarian_is_makeable(part, today)
  }
}

proof fn vegetarian_is_complete(recipe: Recipe, order: Order, today: Terms) {
  require is_complete(recipe, order, today.for_vegetarian())
  claim is_complete(recipe, order, today)

  prove every i in 0..recipe.parts.size {
    if order.picks[i] is some(pick) { is_complete(recipe.parts[i], pick, today) }
  } by {
    if order.picks[i] is some(pick) { vegetarian_is_complete(recipe.parts[i], pick, today) }
  }
}

spec fn are_named_in(choices: [Recipe], advised: [Recipe]) -> Bool {
  every choice in choices {
    any other in advised { other.id == choice.id }
  }
}

// `given` may have tips for other parts of the dish too, and `advised` has all of their choices.
proof fn advice_covers(
  book: Book,
  recipe: Recipe,
  given: [Tip],
  advised: [Recipe],
  order: Order,
  today: Terms,
) {
  require is_from(book, recipe) and is_makeable(recipe, today.for_vegetarian())
  require are_tips_for(given, advised, today) and every choice in advised { is_from(book, choice) }
  require are_named_in(risky_choices(recipe, today), advised)
  claim follows(recipe, order, given, today) == is_complete(recipe, order, today.for_vegetarian())

  if not order.is_for(recipe) { return }
  veg = today.for_vegetarian()
  parts_are_from(book, recipe)
  if not recipe.is_choice() {
    prove every i in 0..recipe.parts.size {
      if order.picks[i] is some(pick) {
        follows(recipe.parts[i], pick, given, today) == is_complete(recipe.parts[i], pick, veg)
      }
    } by {
      if order.picks[i] is some(pick) {
        prove is_makeable(recipe.parts[i], veg)
        vegetarian_is_makeable(recipe.parts[i], today)
        prove every choice in risky_choices(recipe.parts[i], today) {
          risky_choices(recipe, today).has(choice)
        }

        advice_covers(book, recipe.parts[i], given, advised, pick, today)
      }
    }
  } else if given.find_where(it => it.choice == recipe.id) is some(at) {
    tip = given[at]
    prove given.first_where(it => it.choice == recipe.id) == tip
    prove is_tip_for(tip, advised[at], today)
    same_everywhere(book, recipe, advised[at])
    safe = recipe.parts.filter(part => is_makeable(part, veg))
    prove tip.options.size == safe.size
      and every j in 0..safe.size { is_advice_for(tip.options[j], safe[j], today) }
    prove every i in 0..recipe.parts.size {
      if order.picks[i] is some(pick) {
        is_complete(recipe.parts[i], pick, veg)
          == (tip.options.first_where(it => it.id == recipe.parts[i].id) is some(option)
            and follows(recipe.parts[i], pick, option.tips, today))
      }
    } by {
      if order.picks[i] is some(pick) {
        if tip.options.find_where(it => it.id == recipe.parts[i].id) is some(j) {
          prove tip.options.first_where(it => it.id == recipe.parts[i].id) == tip.options[j]
          twins_agree(book, recipe.parts[i], safe[j], today)
          risky_are_from(book, safe[j], today)
          advice_covers(
            book,
            recipe.parts[i],
            tip.options[j].tips,
            risky_choices(safe[j], today),
            pick,
            today,
          )
        } else {
          prove not safe.has(recipe.parts[i])
          if is_complete(recipe.parts[i], pick, veg) {
            complete_can_be_made(recipe.parts[i], pick, veg)
          }
        }
      }
    }
  } else {
    // A choice with no tip has no pitfall, so whatever is picked there is vegetarian.
    prove has_no_pitfall(recipe, today)
    if is_complete(recipe, order, today) { any_order_is_vegetarian(recipe, order, today) }
    if is_complete(recipe, order, veg) { vegetarian_is_complete(recipe, order, today) }
  }
}

proof fn twins_agree(book: Book, a: Recipe, b: Recipe, today: Terms) {
  require is_from(book, a) and is_from(book, b) and a.id == b.id
  claim is_makeable(a, today.for_vegetarian()) == is_makeable(b, today.for_vegetarian())
  claim are_named_in(risky_choices(a, today), risky_choices(b, today))

  same_everywhere(book, a, b)
}

proof fn open_are_from(book: Book, recipe: Recipe, terms: Terms) {
  require is_from(book, recipe)
  claim every choice in open_choices(recipe, terms) { is_from(book, choice) }

  prove every part in recipe.parts {
    every choice in open_choices(part, terms) { is_from(book, choice) }
  } by {
    open_are_from(book, part, terms)
  }
}

// `shown` may have lines for other parts of the dish too, and `printed` has all of their choices.
proof fn choices_cover(
  book: Book,
  recipe: Recipe,
  shown: [ShownChoice],
  printed: [Recipe],
  order: Order,
  terms: Terms,
  on_menu: Set<Id>,
) {
  require is_from(book, recipe) and is_makeable(recipe, terms)
  require are_shown_as(shown, printed, terms, on_menu)
    and every choice in printed { is_from(book, choice) }
  require are_named_in(open_choices(recipe, terms), printed)
  claim keeps_to(recipe, order, shown, terms, on_menu) == is_complete(recipe, order, terms)

  if not order.is_for(recipe) { return }
  if not recipe.is_choice() {
    prove every i in 0..recipe.parts.size {
      if order.picks[i] is some(pick) {
        keeps_to(recipe.parts[i], pick, shown, terms, on_menu)
          == is_complete(recipe.parts[i], pick, terms)
      }
    } by {
      if order.picks[i] is some(pick) {
        choices_cover(book, recipe.parts[i], shown, printed, pick, terms, on_menu)
      }
    }

    return
  }

  if is_complete(recipe, order, terms) { picks_are_left(recipe, order, terms) }
  if shown.find_where(it => it.id == recipe.id) is some(at) {
    prove shown.first_where(it => it.id == recipe.id) == shown[at]
    prove is_shown_as(shown[at], printed[at], terms, on_menu)
    same_everywhere(book, recipe, printed[at])
    prove every i in 0..recipe.parts.size {
      if order.picks[i] is some(pick) {
        is_printed_pick(recipe.parts[i], pick, shown[at], terms, on_menu)
          == is_complete(recipe.parts[i], pick, terms)
      }
    } by {
      if order.picks[i] is some(pick) {
        printed_pick_is_complete(book, recipe, i, pick, shown[at], terms, on_menu)
      }
    }
  }
}

proof fn picks_are_left(recipe: Recipe, order: Order, terms: Terms) {
  require is_complete(recipe, order, terms)
  claim count_picks(order.picks) <= recipe.parts.filter(part => is_makeable(part, terms)).size

  prove every i in 0..recipe.parts.size {
    if order.picks[i] is not none { is_makeable(recipe.parts[i], terms) }
  } by {
    if order.picks[i] is some(pick) { complete_can_be_made(recipe.parts[i], pick, terms) }
  }
}

proof fn printed_pick_is_complete(
  book: Book,
  choice: Recipe,
  at: Size,
  pick: Order,
  line: ShownChoice,
  terms: Terms,
  on_menu: Set<Id>,
) {
  require is_from(book, choice)
    and is_shown_as(line, choice, terms, on_menu)
    and at < choice.parts.size
  claim is_printed_pick(choice.parts[at], pick, line, terms, on_menu)
    == is_complete(choice.parts[at], pick, terms)

  part = choice.parts[at]
  today = terms.for_anyone()
  left = choice.parts.filter(it => is_makeable(it, terms))
  if line.options.find_where(it => it.what.id == part.id) is some(j) {
    if not on_menu.has(part.id) {
      same_everywhere(book, part, left[j])
      open_are_from(book, left[j], terms)
      inner = open_choices(left[j], terms)
      choices_cover(book, part, line.options[j].choices, inner, pick, terms, on_menu)
    } else if terms.is_vegetarian {
      twins_agree(book, part, left[j], today)
      risky_are_from(book, left[j], today)
      advice_covers(
        book,
        part,
        line.options[j].what.tips,
        risky_choices(left[j], today),
        pick,
        today,
      )
    }
  } else {
    if is_complete(part, pick, terms) { complete_can_be_made(part, pick, terms) }
  }
}
