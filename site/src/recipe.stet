// A recipe is a set, a dish or any part of one, written out in full down to its ingredients.
import json { Json }
import ./allergens { Allergen, Ticks, has_tick }

pub type Id = Int

// Prices are in whole baht. None is negative, so adding to an order never makes it cheaper.
pub type Price = Int where 0 <= it <= 999_999, "A price is a whole number from 0 to 999,999."

// An ingredient that nobody has checked never counts as vegetarian. A request is something to ask
// for that isn't food, such as "Mild".
pub table Source | label: Str      | is_vegetarian: Bool {
  seafood        | "From the sea"  | false
  meat           | "Meat"          | false
  egg_or_dairy   | "Egg and dairy" | true
  plant          | "Plants"        | true
  request        | "Requests"      | true
  unchecked      | "Not checked"   | false
}

Source is Json

// How many different options a guest has to pick, and how many they may.
pub data Rule { least: Size, most: Size } where least <= most and most >= 1

Rule is Json

pub type Kind = menu | section | set | dish | sauce | choice(Rule) | ingredient(Source)

Kind is Json

// Food that has no tick may have any allergen. A request has none until some are ticked.
pub fn is_unknown_ingredient(kind: Kind, ticks: Ticks) -> Bool {
  kind is :ingredient(source) and source != :request and ticks is none
}

// A stand-in that's in use, and the ingredient that it takes the place of, each with its name.
pub data Swap { stand_in: Id, name: Text, usual: Id, in_place_of: Text }

pub fn Swap.sentence(self) -> Text { "Today with {@name} in place of {@in_place_of}" }

// `price` is what this adds to an order in the place where it stands. It has a `swap` if it's there
// as a stand-in.
pub data Recipe {
  id: Id,
  name: Text,
  kind: Kind,
  price: Price = 0,
  parts: List<Recipe> = [],
  is_draft: Bool = false,
  allergens: Ticks = none,
  swap: Swap? = none,
}

// A choice takes as many parts as its rule says. Anything else takes all of them.
pub fn Recipe.least(self) -> Size {
  if @kind is :choice(rule) { rule.least } else { @parts.size }
}

pub fn Recipe.most(self) -> Size {
  if @kind is :choice(rule) { rule.most } else { @parts.size }
}

pub fn Recipe.is_choice(self) -> Bool { @kind is :choice(_) }

// A request isn't food, and a choice is only a way to hold something.
pub fn Recipe.is_food(self) -> Bool { @kind is not (:choice(_) | :ingredient(:request)) }

// A choice is sure to put food on the plate only if its rule can't be met without any.
pub fn Recipe.brings_food(self) -> Bool {
  if @is_choice() { @parts.count(part => not part.is_food()) < @least() } else { @is_food() }
}

// Nothing is known about a dish that lists no more than requests and optional extras.
pub fn Recipe.is_mystery(self) -> Bool {
  @kind is not (:ingredient(_) | :choice(_)) and not @parts.any(part => part.brings_food())
}

// The rest of these look only at the recipe itself, and not at what's in its parts.
pub fn Recipe.has(self, allergen: Allergen) -> Bool {
  @kind is :ingredient(_) and has_tick(@allergens, allergen)
}

pub fn Recipe.is_unknown(self) -> Bool { is_unknown_ingredient(@kind, @allergens) or @is_mystery() }

pub fn Recipe.is_vegetarian_itself(self) -> Bool {
  :ingredient(source) = @kind else return not @is_mystery()
  source.is_vegetarian and not @has(:fish) and not @has(:shellfish)
}

pub fn Recipe.is_vegan_itself(self) -> Bool {
  @is_vegetarian_itself()
    and @kind != :ingredient(:egg_or_dairy)
    and not @has(:egg)
    and not @has(:dairy)
}

// Two dishes in a set may each have a choice of protein, so a choice's label names its dish.
pub fn Recipe.label_within(self, label: Str) -> Text {
  if @kind == :dish { "{@name}, {label}" } else { label }
}
