part of following

// An entry is the same wherever it's used, apart from its price and the numbers in its names.
proof fn same_everywhere(book: Book, a: Recipe, b: Recipe) {
  require is_from(book, a) and is_from(book, b) and a.id == b.id
  claim a.kind == b.kind and a.is_draft == b.is_draft and a.parts.size == b.parts.size
  claim every i in 0..a.parts.size {
    a.parts[i].id == b.parts[i].id and is_from(book, a.parts[i]) and is_from(book, b.parts[i])
  }

  claim a.brings_food() == b.brings_food()
  claim a.is_mystery() == b.is_mystery() and a.allergens == b.allergens

  prove every i in 0..a.parts.size {
    a.parts[i].is_food() == b.parts[i].is_food()
      and a.parts[i].brings_food() == b.parts[i].brings_food()
  } by {
    same_everywhere(book, a.parts[i], b.parts[i])
  }
}

proof fn makeable_everywhere(book: Book, a: Recipe, b: Recipe, terms: Terms) {
  require is_from(book, a) and is_from(book, b) and a.id == b.id
  claim is_makeable(a, terms) == is_makeable(b, terms)
  claim count_makeable(a.parts, terms) == count_makeable(b.parts, terms)

  same_everywhere(book, a, b)
  prove every i in 0..a.parts.size {
    is_makeable(a.parts[i], terms) == is_makeable(b.parts[i], terms)
  } by {
    makeable_everywhere(book, a.parts[i], b.parts[i], terms)
  }
}

proof fn pitfalls_everywhere(book: Book, a: Recipe, b: Recipe, aim: Aim) {
  require is_from(book, a) and is_from(book, b) and a.id == b.id
  claim has_no_pitfall(a, aim) == has_no_pitfall(b, aim)

  same_everywhere(book, a, b)
  prove every i in 0..a.parts.size {
    is_makeable(a.parts[i], aim.offered) == is_makeable(b.parts[i], aim.offered)
      and has_no_pitfall(a.parts[i], aim) == has_no_pitfall(b.parts[i], aim)
  } by {
    makeable_everywhere(book, a.parts[i], b.parts[i], aim.offered)
    pitfalls_everywhere(book, a.parts[i], b.parts[i], aim)
  }
}

proof fn risky_everywhere(book: Book, a: Recipe, b: Recipe, aim: Aim) {
  require is_from(book, a) and is_from(book, b) and a.id == b.id
  claim are_named_in(risky_choices(a, aim), risky_choices(b, aim))

  same_everywhere(book, a, b)
  pitfalls_everywhere(book, a, b, aim)
  if a.is_choice() or has_no_pitfall(a, aim) { return }
  prove every i in 0..a.parts.size {
    are_named_in(risky_choices(a.parts[i], aim), risky_choices(b, aim))
  } by {
    risky_everywhere(book, a.parts[i], b.parts[i], aim)
    prove every choice in risky_choices(b.parts[i], aim) { risky_choices(b, aim).has(choice) }
  }
}

proof fn open_everywhere(book: Book, a: Recipe, b: Recipe, terms: Terms) {
  require is_from(book, a) and is_from(book, b) and a.id == b.id
  claim are_named_in(open_choices(a, terms), open_choices(b, terms))

  same_everywhere(book, a, b)
  makeable_everywhere(book, a, b, terms)
  if a.is_choice() { return }
  prove every i in 0..a.parts.size {
    are_named_in(open_choices(a.parts[i], terms), open_choices(b, terms))
  } by {
    open_everywhere(book, a.parts[i], b.parts[i], terms)
    prove every choice in open_choices(b.parts[i], terms) { open_choices(b, terms).has(choice) }
  }
}

proof fn parts_are_from(book: Book, recipe: Recipe) {
  require is_from(book, recipe)
  claim every part in recipe.parts { is_from(book, part) }
}

proof fn risky_are_from(book: Book, recipe: Recipe, aim: Aim) {
  require is_from(book, recipe)
  claim every choice in risky_choices(recipe, aim) { is_from(book, choice) }

  prove every part in recipe.parts {
    every choice in risky_choices(part, aim) { is_from(book, choice) }
  } by {
    risky_are_from(book, part, aim)
  }
}

proof fn wanted_is_makeable(recipe: Recipe, aim: Aim) {
  require is_makeable(recipe, aim.wanted)
  claim is_makeable(recipe, aim.offered)

  prove every part in recipe.parts {
    if is_makeable(part, aim.wanted) { is_makeable(part, aim.offered) }
  } by {
    wanted_is_makeable(part, aim)
  }
}

proof fn wanted_is_complete(recipe: Recipe, order: Order, aim: Aim) {
  require is_complete(recipe, order, aim.wanted)
  claim is_complete(recipe, order, aim.offered)

  prove every i in 0..recipe.parts.size {
    if order.picks[i] is some(pick) { is_complete(recipe.parts[i], pick, aim.offered) }
  } by {
    if order.picks[i] is some(pick) { wanted_is_complete(recipe.parts[i], pick, aim) }
  }
}

spec fn are_named_in(choices: [Recipe], advised: [Recipe]) -> Bool {
  every choice in choices {
    any other in advised { other.id == choice.id }
  }
}

// `given` may have tips for other parts of the dish too, and `advised` has all of their choices.
proof fn advice_covers(
  book: Book,
  recipe: Recipe,
  given: [Tip],
  advised: [Recipe],
  order: Order,
  aim: Aim,
) {
  require is_from(book, recipe) and is_makeable(recipe, aim.wanted)
  require are_tips_for(given, advised, aim) and every choice in advised { is_from(book, choice) }
  require are_named_in(risky_choices(recipe, aim), advised)
  claim follows(recipe, order, given, aim.offered) == is_complete(recipe, order, aim.wanted)

  if not order.is_for(recipe) { return }
  wanted = aim.wanted
  if not recipe.is_choice() {
    prove every i in 0..recipe.parts.size {
      if order.picks[i] is some(pick) {
        follows(recipe.parts[i], pick, given, aim.offered)
          == is_complete(recipe.parts[i], pick, wanted)
      }
    } by {
      if order.picks[i] is some(pick) {
        prove is_makeable(recipe.parts[i], wanted)
        wanted_is_makeable(recipe.parts[i], aim)
        prove every choice in risky_choices(recipe.parts[i], aim) {
          risky_choices(recipe, aim).has(choice)
        }

        advice_covers(book, recipe.parts[i], given, advised, pick, aim)
      }
    }
  } else if given.find_where(it => it.choice == recipe.id) is some(at) {
    tip = given[at]
    prove given.first_where(it => it.choice == recipe.id) == tip
    prove is_tip_for(tip, advised[at], aim)
    same_everywhere(book, recipe, advised[at])
    parts_are_from(book, advised[at])
    safe = advised[at].parts.filter(part => is_makeable(part, wanted))
    prove tip.options.size == safe.size
      and every j in 0..safe.size { is_advice_for(tip.options[j], safe[j], aim) }
    prove every i in 0..recipe.parts.size {
      if order.picks[i] is some(pick) {
        is_complete(recipe.parts[i], pick, wanted)
          == (tip.options.first_where(it => it.id == recipe.parts[i].id) is some(option)
            and follows(recipe.parts[i], pick, option.tips, aim.offered))
      }
    } by {
      if order.picks[i] is some(pick) {
        if tip.options.find_where(it => it.id == recipe.parts[i].id) is some(j) {
          prove tip.options.first_where(it => it.id == recipe.parts[i].id) == tip.options[j]
          makeable_everywhere(book, recipe.parts[i], safe[j], wanted)
          risky_everywhere(book, recipe.parts[i], safe[j], aim)
          risky_are_from(book, safe[j], aim)
          advice_covers(
            book,
            recipe.parts[i],
            tip.options[j].tips,
            risky_choices(safe[j], aim),
            pick,
            aim,
          )
        } else {
          prove not safe.has(advised[at].parts[i])
          makeable_everywhere(book, recipe.parts[i], advised[at].parts[i], wanted)
          if is_complete(recipe.parts[i], pick, wanted) {
            complete_can_be_made(recipe.parts[i], pick, wanted)
          }
        }
      }
    }
  } else {
    // A choice with no tip has no pitfall, so whatever is picked there suits.
    prove has_no_pitfall(recipe, aim)
    if is_complete(recipe, order, aim.offered) { any_order_suits(recipe, order, aim) }
    if is_complete(recipe, order, wanted) { wanted_is_complete(recipe, order, aim) }
  }
}

proof fn open_are_from(book: Book, recipe: Recipe, terms: Terms) {
  require is_from(book, recipe)
  claim every choice in open_choices(recipe, terms) { is_from(book, choice) }

  prove every part in recipe.parts {
    every choice in open_choices(part, terms) { is_from(book, choice) }
  } by {
    open_are_from(book, part, terms)
  }
}

// `shown` may have lines for other parts of the dish too, and `printed` has all of their choices.
proof fn choices_cover(
  book: Book,
  recipe: Recipe,
  shown: [ShownChoice],
  printed: [Recipe],
  order: Order,
  terms: Terms,
  on_menu: Set<Id>,
) {
  require is_from(book, recipe) and is_makeable(recipe, terms)
  require are_shown_as(shown, printed, terms, on_menu)
    and every choice in printed { is_from(book, choice) }
  require are_named_in(open_choices(recipe, terms), printed)
  claim keeps_to(recipe, order, shown, terms, on_menu) == is_complete(recipe, order, terms)

  if not order.is_for(recipe) { return }
  if not recipe.is_choice() {
    prove every i in 0..recipe.parts.size {
      if order.picks[i] is some(pick) {
        keeps_to(recipe.parts[i], pick, shown, terms, on_menu)
          == is_complete(recipe.parts[i], pick, terms)
      }
    } by {
      if order.picks[i] is some(pick) {
        choices_cover(book, recipe.parts[i], shown, printed, pick, terms, on_menu)
      }
    }

    return
  }

  if is_complete(recipe, order, terms) { picks_are_left(recipe, order, terms) }
  if shown.find_where(it => it.id == recipe.id) is some(at) {
    // The guest reads the first line that names this choice.
    prove shown.first_where(it => it.id == recipe.id) == shown[at]
    prove is_shown_as(shown[at], printed[at], terms, on_menu)
    same_everywhere(book, recipe, printed[at])
    makeable_everywhere(book, recipe, printed[at], terms)
    prove shown[at].rule.most == min(recipe.most(), count_makeable(recipe.parts, terms))
    prove every i in 0..recipe.parts.size {
      if order.picks[i] is some(pick) {
        is_printed_pick(recipe.parts[i], pick, shown[at], terms, on_menu)
          == is_complete(recipe.parts[i], pick, terms)
      }
    } by {
      if order.picks[i] is some(pick) {
        printed_pick_is_complete(
          book,
          printed[at],
          i,
          recipe.parts[i],
          pick,
          shown[at],
          terms,
          on_menu,
        )
      }
    }
  }
}

proof fn picks_are_left(recipe: Recipe, order: Order, terms: Terms) {
  require is_complete(recipe, order, terms)
  claim count_picks(order.picks) <= count_makeable(recipe.parts, terms)

  // Each pick is complete, so it's one of the parts that can be made.
  prove every i in 0..recipe.parts.size {
    if order.picks[i] is not none { is_makeable(recipe.parts[i], terms) }
  } by {
    // A complete pick shows that its part can be made.
    if order.picks[i] is some(pick) { complete_can_be_made(recipe.parts[i], pick, terms) }
  }
}

proof fn printed_pick_is_complete(
  book: Book,
  choice: Recipe,
  at: Size,
  part: Recipe,
  pick: Order,
  line: ShownChoice,
  terms: Terms,
  on_menu: Set<Id>,
) {
  require is_from(book, choice)
    and is_shown_as(line, choice, terms, on_menu)
    and at < choice.parts.size
  require is_from(book, part) and part.id == choice.parts[at].id
  claim is_printed_pick(part, pick, line, terms, on_menu) == is_complete(part, pick, terms)

  parts_are_from(book, choice)
  aim = Aim.from_whole_menu(terms)
  left = choice.parts.filter(it => is_makeable(it, terms))
  if line.options.find_where(it => it.id == part.id) is some(j) {
    makeable_everywhere(book, part, left[j], terms)
    if not on_menu.has(part.id) {
      open_everywhere(book, part, left[j], terms)
      open_are_from(book, left[j], terms)
      inner = open_choices(left[j], terms)
      choices_cover(book, part, line.options[j].choices, inner, pick, terms, on_menu)
    } else if terms.needs.has_diet() {
      risky_everywhere(book, part, left[j], aim)
      risky_are_from(book, left[j], aim)
      advice_covers(book, part, line.options[j].tips, risky_choices(left[j], aim), pick, aim)
    }
  } else {
    // An option that isn't printed can't be made.
    makeable_everywhere(book, part, choice.parts[at], terms)

    // So it has no complete order.
    if is_complete(part, pick, terms) { complete_can_be_made(part, pick, terms) }
  }
}
