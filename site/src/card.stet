// The words of the printed menu.
import ./highest { highest_price }
import ./listing { Listing, has_order, is_honest, listings }
import ./order { Order, cost, is_complete }
import ./recipe { Id, Price, Recipe, Rule }
import ./terms { Aim, Terms, can_make, is_makeable, open_parts }
import ./tips { Tip, are_tips_for, risky_choices, tips }
import ./wording { baht, listed }

pub data Section { key id: Id, name: Text, listings: List<Listing> }

// It has just the dishes that have a complete order, in the owner's order, with honest labels.
pub spec fn is_printed_as(printed: Section, section: Recipe, terms: Terms) -> Bool {
  printed.id == section.id
    and printed.name == section.name
    and printed.listings.map(it => it.recipe)
      == section.parts.filter(dish => has_order(dish, terms))
    and every listing in printed.listings { is_honest(listing, terms) }
}

// A section with nothing left in it isn't printed.
pub fn sections(menu: Recipe, terms: Terms) -> List<Section> {
  spec open = menu.parts.filter(section => section.parts.any(dish => has_order(dish, terms)))
  claim result.size == open.size
  claim every i in 0..open.size { is_printed_as(result[i], open[i], terms) }

  var printed = List<Section>()
  for section in menu.parts {
    dishes = listings(section, terms)
    if not dishes.is_empty() {
      printed.push(Section { id: section.id, name: section.name, listings: dishes })
    }
  }

  printed
}

// Whatever is printed as a dish of its own, with its choices under it.
pub fn printed_ids(printed: [Section]) -> Set<Id> {
  claim every id: Id {
    result.has(id) == any section in printed {
      any it in section.listings { it.recipe.id == id }
    }
  }

  Set.of(printed.flat_map(section => section.listings.map(it => it.recipe.id)))
}

pub fn price_varies(listing: Listing, terms: Terms) -> Bool {
  // A price that's printed without "from" is what the guest pays, whatever they pick.
  claim if not result and is_honest(listing, terms) {
    every order: Order {
      if is_complete(listing.recipe, order, terms) { cost(order) == listing.price }
    }
  }

  highest_price(listing.recipe, terms) > listing.price
}

// The options' prices are on top of the base price. So if the starting price already has some of
// them in it, the menu has to give the base too, or a guest would count them twice.
pub fn base_note(listing: Listing) -> Text? {
  claim (result is none) == (listing.price == listing.recipe.price)

  if listing.price == listing.recipe.price { return none }
  "{baht(listing.recipe.price)} plus your picks"
}

// Names what a set always comes with. A stand-in may be there in its own right too.
pub fn included(recipe: Recipe) -> Text? {
  if recipe.kind != :set { return none }
  names = Map.of(recipe.parts.filter(part => not part.is_choice()), part => (part.id, part.name))
  if names.is_empty() { none } else { "With {listed(names.values(), "and")}" }
}

// Says whether it's a set, and a pick inside one of its dishes can cost more today.
pub fn has_extras_in_dishes(recipe: Recipe, terms: Terms) -> Bool {
  recipe.kind == :set and has_extras(recipe, terms, is_in_dish: false)
}

fn has_extras(recipe: Recipe, terms: Terms, is_in_dish: Bool) -> Bool {
  for part in recipe.parts {
    if not can_make(part, terms) { continue }
    if is_in_dish and part.price > 0 { return true }
    if has_extras(part, terms, is_in_dish: is_in_dish or part.kind == :dish) { return true }
  }

  false
}

pub data ShownChoice { id: Id, label: Text, rule: Rule, options: List<ShownOption> }

// `extra` leaves out the picks inside the option, since each of those is printed with its own.
pub data ShownOption {
  id: Id,
  name: Text,
  extra: Price,
  choices: List<ShownChoice> = [],
  tips: List<Tip> = [],
}

// The choices that every order meets, apart from any with nothing left.
pub spec fn open_choices(recipe: Recipe, terms: Terms) -> [Recipe] {
  if not recipe.is_choice() {
    return recipe.parts.flat_map(part => open_choices(part, terms))
  }

  if recipe.parts.any(part => is_makeable(part, terms)) { [recipe] } else { [] }
}

pub spec fn are_shown_as(
  shown: [ShownChoice],
  choices: [Recipe],
  terms: Terms,
  on_menu: Set<Id>,
) -> Bool {
  shown.size == choices.size
    and every i in 0..shown.size { is_shown_as(shown[i], choices[i], terms, on_menu) }
}

// It has just the options that are left, and never invites more picks than there are of those.
pub spec fn is_shown_as(
  shown: ShownChoice,
  choice: Recipe,
  terms: Terms,
  on_menu: Set<Id>,
) -> Bool {
  left = choice.parts.filter(part => is_makeable(part, terms))
  shown.id == choice.id
    and shown.label.ends_with(choice.name)
    and shown.rule.least == choice.least()
    and shown.rule.most == min(choice.most(), left.size)
    and shown.options.size == left.size
    and every i in 0..left.size { is_offered_as(shown.options[i], left[i], terms, on_menu) }
}

pub spec fn is_offered_as(
  shown: ShownOption,
  option: Recipe,
  terms: Terms,
  on_menu: Set<Id>,
) -> Bool {
  aim = Aim.from_whole_menu(terms)
  shown.id == option.id
    and shown.name == option.name
    and shown.extra == option.price
    and if on_menu.has(option.id) {
      shown.choices.is_empty()
    } else {
      are_shown_as(shown.choices, open_choices(option, terms), terms, on_menu)
    }
    and if on_menu.has(option.id) and terms.needs.has_diet() {
      are_tips_for(shown.tips, risky_choices(option, aim), aim)
    } else {
      shown.tips.is_empty()
    }
}

// This is for a recipe that can be made, and `on_menu` is from `printed_ids`. following.stet proves
// what a guest gets by picking from them.
pub fn shown_choices(recipe: Recipe, terms: Terms, on_menu: Set<Id>) -> List<ShownChoice> {
  claim are_shown_as(result, open_choices(recipe, terms), terms, on_menu)

  if recipe.kind is :choice(rule) {
    var options = List<ShownOption>()
    for option in open_parts(recipe, terms) { options.push(shown_option(option, terms, on_menu)) }
    if options.is_empty() { return [] }
    today = Rule { ..rule, most: min(rule.most, options.size) }
    return [ShownChoice { id: recipe.id, label: recipe.name, rule: today, options }]
  }

  var found = List<ShownChoice>()
  for at, part in recipe.parts {
    spec earlier = recipe.parts[..at].flat_map(it => open_choices(it, terms))

    for done, choice in shown_choices(part, terms, on_menu) {
      invariant are_shown_as(found, earlier + open_choices(part, terms)[..done], terms, on_menu)

      found.push(ShownChoice { ..choice, label: part.label_within(choice.label) })
    }
  }

  found
}

// An option's choices are printed with it, unless they're under a dish of its own. Then a
// vegetarian or vegan menu just says how to make them.
fn shown_option(option: Recipe, terms: Terms, on_menu: Set<Id>) -> ShownOption {
  claim is_offered_as(result, option, terms, on_menu)

  var shown = ShownOption { id: option.id, name: option.name, extra: option.price }
  if not on_menu.has(option.id) {
    shown.choices = shown_choices(option, terms, on_menu)
  } else if terms.needs.has_diet() {
    shown.tips = tips(option, Aim.from_whole_menu(terms))
  }

  shown
}
