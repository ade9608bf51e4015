// What a complete order has to have, and that nothing more is asked of it.
part of promises

// Only a choice leaves anything out, so a dish is never made vegetarian or kept on the menu by
// quietly dropping its sauce.
pub proof fn nothing_is_dropped(recipe: Recipe, order: Order, terms: Terms) {
  require is_complete(recipe, order, terms) and not recipe.is_choice()
  claim every pick in order.picks { pick is not none }
}

// A guest gets as many picks as the rule asks for, and no more than it allows.
pub proof fn rules_are_kept(recipe: Recipe, order: Order, terms: Terms) {
  require is_complete(recipe, order, terms)
  claim if recipe.kind is :choice(rule) {
    rule.least <= order.picks.count(pick => pick is not none) <= rule.most
  }
}

// The other promises would all hold if every order were refused. This one says that nothing else
// is asked of an order: it's ready and in stock, its rule is met, and it suits the guest.
pub proof fn filling_the_choices_is_enough(recipe: Recipe, order: Order, terms: Terms) {
  require (order.id, order.price, order.kind) == (recipe.id, recipe.price, recipe.kind)
  require order.name == recipe.name and order.picks.size == recipe.parts.size
  require not terms.sold_out.has(recipe.id) and not recipe.is_draft
  require every i in 0..order.picks.size {
    if order.picks[i] is some(pick) { is_complete(recipe.parts[i], pick, terms) }
  }

  require match recipe.kind {
    :choice(rule) => rule.least <= order.picks.count(pick => pick is not none) <= rule.most
    else => every pick in order.picks { pick is not none }
  }

  spec ticked = recipe.allergens else []

  require terms.needs == Needs {} or match recipe.kind {
    :ingredient(source) => if terms.needs.has_diet() {
      source is :plant | :egg_or_dairy | :request
        and not ticked.has(:fish)
        and not ticked.has(:shellfish)
    }
      and if terms.needs.is_vegan {
        source != :egg_or_dairy and not ticked.has(:egg) and not ticked.has(:dairy)
      }
      and every allergen in terms.needs.avoided {
        not ticked.has(allergen) and (recipe.allergens is not none or source == :request)
      }
    :choice(_) => true
    else => any part in recipe.parts {
      if part.kind is :choice(rule) {
        part.parts.count(it => it.kind is :choice(_) | :ingredient(:request)) < rule.least
      } else {
        part.kind != :ingredient(:request)
      }
    }
  }

  claim is_complete(recipe, order, terms)
}
