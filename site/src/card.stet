// The words of the printed menu.
import ./listing { Listing, highest_price, listings }
import ./recipe { Id, Recipe, Rule }
import ./terms { Terms }
import ./vegetarian { SafeOption, Tip, tips }
import ./wording { baht, listed, rule_text }

pub data Section { key id: Id, name: Text, listings: List<Listing> }

// A section with nothing left in it isn't printed.
pub fn sections(menu: Recipe, terms: Terms) -> List<Section> {
  menu.parts
    .map(section => Section {
      id: section.id,
      name: section.name,
      listings: listings(section, terms),
    })
    .filter(section => not section.listings.is_empty())
}

pub fn price_varies(listing: Listing, terms: Terms) -> Bool {
  highest_price(listing.recipe, terms) > listing.price
}

// The options' prices are on top of the base price. So if the starting price already has some of
// them in it, the menu has to give the base too, or a guest would count them twice.
pub fn base_note(listing: Listing) -> Text? {
  if listing.price == listing.recipe.price { return none }
  "{baht(listing.recipe.price)} plus your picks"
}

// Names what a set always comes with.
pub fn included(recipe: Recipe) -> Text? {
  names = recipe.parts.filter(part => not part.is_choice()).map(part => part.name)
  if recipe.kind != :set or names.is_empty() { return none }
  "With {listed(names, "and")}"
}

pub data ShownChoice { label: Text, rule: Text, options: List<ShownOption> }

// `extra` is the least that the option adds, with any choices of its own filled.
pub data ShownOption { text: Text, extra: Int }

// The choices that every order of this recipe meets, with the options that are left.
pub fn shown_choices(recipe: Recipe, terms: Terms) -> List<ShownChoice> {
  if recipe.kind is :choice(rule) {
    options = listings(recipe, terms).map(option => shown_option(option, terms))
    if options.is_empty() { return [] }
    today = Rule { ..rule, most: min(rule.most, options.size) }
    return [ShownChoice { label: recipe.name, rule: rule_text(today), options }]
  }

  recipe.parts.flat_map(part => shown_choices(part, terms)
    .map(choice => ShownChoice { ..choice, label: part.label_within(choice.label) }))
}

// An option's own choices aren't printed, so a vegetarian menu says how to make them.
fn shown_option(option: Listing, terms: Terms) -> ShownOption {
  recipe = option.recipe
  advice: List<Tip> = if terms.is_vegetarian { tips(recipe, terms.for_anyone()) } else { [] }
  ShownOption {
    text: SafeOption { id: recipe.id, name: recipe.name, tips: advice }.text(),
    extra: option.price,
  }
}
