// The words of the printed menu.
import ./highest { highest_price }
import ./listing { Listing, has_order, is_honest, listings, starts_at }
import ./order { Order, cost, is_complete }
import ./recipe { Id, Recipe, Rule }
import ./terms { Terms, is_makeable }
import ./vegetarian { SafeOption, is_advice_for, with_tips }
import ./wording { baht, listed }

pub data Section { key id: Id, name: Text, listings: List<Listing> }

// It has just the dishes that have a complete order, in the owner's order, with honest labels.
pub spec fn is_printed_as(printed: Section, section: Recipe, terms: Terms) -> Bool {
  printed.id == section.id
    and printed.name == section.name
    and printed.listings.map(it => it.recipe)
      == section.parts.filter(dish => has_order(dish, terms))
    and every listing in printed.listings { is_honest(listing, terms) }
}

// A section with nothing left in it isn't printed.
pub fn sections(menu: Recipe, terms: Terms) -> List<Section> {
  spec open = menu.parts.filter(section => section.parts.any(dish => has_order(dish, terms)))
  claim result.size == open.size
  claim every i in 0..open.size { is_printed_as(result[i], open[i], terms) }

  var printed = List<Section>()
  for section in menu.parts {
    dishes = listings(section, terms)
    if not dishes.is_empty() {
      printed.push(Section { id: section.id, name: section.name, listings: dishes })
    }
  }

  printed
}

pub fn price_varies(listing: Listing, terms: Terms) -> Bool {
  // A price that's printed without "from" is what the guest pays, whatever they pick.
  claim if not result and is_honest(listing, terms) {
    every order: Order {
      if is_complete(listing.recipe, order, terms) { cost(order) == listing.price }
    }
  }

  highest_price(listing.recipe, terms) > listing.price
}

// The options' prices are on top of the base price. So if the starting price already has some of
// them in it, the menu has to give the base too, or a guest would count them twice.
pub fn base_note(listing: Listing) -> Text? {
  if listing.price == listing.recipe.price { return none }
  "{baht(listing.recipe.price)} plus your picks"
}

// Names what a set always comes with.
pub fn included(recipe: Recipe) -> Text? {
  names = recipe.parts.filter(part => not part.is_choice()).map(part => part.name)
  if recipe.kind != :set or names.is_empty() { return none }
  "With {listed(names, "and")}"
}

pub data ShownChoice { id: Id, label: Text, rule: Rule, options: List<ShownOption> }

// `extra` is the least that the option adds, with any choices of its own filled.
pub data ShownOption { what: SafeOption, extra: Int }

// The choices that every order meets, apart from any with nothing left.
pub spec fn open_choices(recipe: Recipe, terms: Terms) -> [Recipe] {
  if not recipe.is_choice() {
    return recipe.parts.flat_map(part => open_choices(part, terms))
  }

  if recipe.parts.any(part => is_makeable(part, terms)) { [recipe] } else { [] }
}

pub spec fn are_shown_as(shown: [ShownChoice], choices: [Recipe], terms: Terms) -> Bool {
  shown.size == choices.size
    and every i in 0..shown.size { is_shown_as(shown[i], choices[i], terms) }
}

// It has just the options that are left, and never invites more picks than there are of those.
pub spec fn is_shown_as(shown: ShownChoice, choice: Recipe, terms: Terms) -> Bool {
  left = choice.parts.filter(part => is_makeable(part, terms))
  shown.id == choice.id
    and shown.label.ends_with(choice.name)
    and shown.rule.least == choice.least()
    and shown.rule.most == min(choice.most(), left.size)
    and shown.options.size == left.size
    and every i in 0..left.size { is_offered_as(shown.options[i], left[i], terms) }
}

pub spec fn is_offered_as(shown: ShownOption, option: Recipe, terms: Terms) -> Bool {
  starts_at(option, shown.extra, terms)
    and if terms.is_vegetarian {
      is_advice_for(shown.what, option, terms.for_anyone())
    } else {
      shown.what.id == option.id and shown.what.name == option.name and shown.what.tips.is_empty()
    }
}

// This is for a recipe that can be made. following.stet proves what a guest gets by picking from
// them.
pub fn shown_choices(recipe: Recipe, terms: Terms) -> List<ShownChoice> {
  claim are_shown_as(result, open_choices(recipe, terms), terms)

  if recipe.kind is :choice(rule) {
    var options = List<ShownOption>()
    for option in listings(recipe, terms) { options.push(shown_option(option, terms)) }
    if options.is_empty() { return [] }
    today = Rule { ..rule, most: min(rule.most, options.size) }
    return [ShownChoice { id: recipe.id, label: recipe.name, rule: today, options }]
  }

  var found = List<ShownChoice>()
  for at, part in recipe.parts {
    spec earlier = recipe.parts[..at].flat_map(it => open_choices(it, terms))

    for done, choice in shown_choices(part, terms) {
      invariant are_shown_as(found, earlier + open_choices(part, terms)[..done], terms)

      found.push(ShownChoice { ..choice, label: part.label_within(choice.label) })
    }
  }

  found
}

// An option's own choices aren't printed, so a vegetarian menu says how to make them.
fn shown_option(option: Listing, terms: Terms) -> ShownOption {
  claim if is_honest(option, terms) { is_offered_as(result, option.recipe, terms) }

  recipe = option.recipe
  what = if terms.is_vegetarian {
    with_tips(recipe, terms.for_anyone())
  } else {
    SafeOption { id: recipe.id, name: recipe.name, tips: [] }
  }

  ShownOption { what, extra: option.price }
}
