part of following

// An entry is the same wherever it's used, apart from its price.
pub proof fn same_everywhere(book: Book, a: Recipe, b: Recipe) {
  require is_from(book, a) and is_from(book, b) and a.id == b.id
  claim a.name == b.name and a.kind == b.kind and a.parts == b.parts

  prove every i in 0..a.parts.size { a.parts[i] == b.parts[i] } by {
    same_everywhere(book, a.parts[i], b.parts[i])
  }
}

pub proof fn parts_are_from(book: Book, recipe: Recipe) {
  require is_from(book, recipe)
  claim every part in recipe.parts { is_from(book, part) }
}

proof fn risky_are_from(book: Book, recipe: Recipe, today: Terms) {
  require is_from(book, recipe)
  claim every choice in risky_choices(recipe, today) { is_from(book, choice) }

  parts_are_from(book, recipe)
  prove every part in recipe.parts {
    every choice in risky_choices(part, today) { is_from(book, choice) }
  } by {
    risky_are_from(book, part, today)
  }
}

proof fn vegetarian_is_makeable(recipe: Recipe, today: Terms) {
  require is_makeable(recipe, today.for_vegetarian())
  claim is_makeable(recipe, today)

  prove every part in recipe.parts {
    if is_makeable(part, today.for_vegetarian()) { is_makeable(part, today) }
  } by {
    vegetarian_is_makeable(part, today)
  }
}

proof fn vegetarian_is_complete(recipe: Recipe, order: Order, today: Terms) {
  require is_complete(recipe, order, today.for_vegetarian())
  claim is_complete(recipe, order, today)

  prove every i in 0..recipe.parts.size {
    if order.picks[i] is some(pick) { is_complete(recipe.parts[i], pick, today) }
  } by {
    if order.picks[i] is some(pick) { vegetarian_is_complete(recipe.parts[i], pick, today) }
  }
}

spec fn are_named_in(choices: [Recipe], advised: [Recipe]) -> Bool {
  every choice in choices {
    any other in advised { other.id == choice.id }
  }
}

// `given` may have tips for other parts of the dish too, and `advised` has all of their choices.
proof fn advice_covers(
  book: Book,
  recipe: Recipe,
  given: [Tip],
  advised: [Recipe],
  order: Order,
  today: Terms,
) {
  require is_from(book, recipe) and is_makeable(recipe, today.for_vegetarian())
  require are_tips_for(given, advised, today) and every choice in advised { is_from(book, choice) }
  require are_named_in(risky_choices(recipe, today), advised)
  claim follows(recipe, order, given, today) == is_complete(recipe, order, today.for_vegetarian())

  if not order.is_for(recipe) { return }
  veg = today.for_vegetarian()
  parts_are_from(book, recipe)
  if not recipe.is_choice() {
    prove every i in 0..recipe.parts.size {
      if order.picks[i] is some(pick) {
        follows(recipe.parts[i], pick, given, today) == is_complete(recipe.parts[i], pick, veg)
      }
    } by {
      if order.picks[i] is some(pick) {
        prove is_makeable(recipe.parts[i], veg)
        vegetarian_is_makeable(recipe.parts[i], today)
        prove every choice in risky_choices(recipe.parts[i], today) {
          risky_choices(recipe, today).has(choice)
        }

        advice_covers(book, recipe.parts[i], given, advised, pick, today)
      }
    }
  } else if given.find_where(it => it.choice == recipe.id) is some(at) {
    tip = given[at]
    prove given.first_where(it => it.choice == recipe.id) == tip
    prove is_tip_for(tip, advised[at], today)
    same_everywhere(book, recipe, advised[at])
    safe = recipe.parts.filter(part => is_makeable(part, veg))
    prove tip.options.size == safe.size
      and every j in 0..safe.size { is_advice_for(tip.options[j], safe[j], today) }
    prove every i in 0..recipe.parts.size {
      if order.picks[i] is some(pick) {
        is_complete(recipe.parts[i], pick, veg)
          == (tip.options.first_where(it => it.id == recipe.parts[i].id) is some(option)
            and follows(recipe.parts[i], pick, option.tips, today))
      }
    } by {
      if order.picks[i] is some(pick) {
        if tip.options.find_where(it => it.id == recipe.parts[i].id) is some(j) {
          prove tip.options.first_where(it => it.id == recipe.parts[i].id) == tip.options[j]
          twins_agree(book, recipe.parts[i], safe[j], today)
          risky_are_from(book, safe[j], today)
          advice_covers(
            book,
            recipe.parts[i],
            tip.options[j].tips,
            risky_choices(safe[j], today),
            pick,
            today,
          )
        } else {
          prove not safe.has(recipe.parts[i])
          if is_complete(recipe.parts[i], pick, veg) {
            complete_can_be_made(recipe.parts[i], pick, veg)
          }
        }
      }
    }
  } else {
    prove every other in advised { other.id != recipe.id }
    prove has_no_pitfall(recipe, today)
    if is_complete(recipe, order, today) { any_order_is_vegetarian(recipe, order, today) }
    if is_complete(recipe, order, veg) { vegetarian_is_complete(recipe, order, today) }
  }
}

proof fn twins_agree(book: Book, a: Recipe, b: Recipe, today: Terms) {
  require is_from(book, a) and is_from(book, b) and a.id == b.id
  claim is_makeable(a, today.for_vegetarian()) == is_makeable(b, today.for_vegetarian())
  claim are_named_in(risky_choices(a, today), risky_choices(b, today))

  same_everywhere(book, a, b)
  prove has_no_pitfall(a, today) == has_no_pitfall(b, today)
}
