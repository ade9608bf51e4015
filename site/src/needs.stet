// What a guest can't eat. They're never saved, so they belong to one menu or one order.
import ./allergens { Allergen }
import ./recipe { Recipe }
import ./wording { allergen_list }

pub data Needs { is_vegetarian: Bool = false, is_vegan: Bool = false, avoided: List<Allergen> = [] }

pub fn Needs.has_diet(self) -> Bool { @is_vegetarian or @is_vegan }

pub fn Needs.is_empty(self) -> Bool { not @has_diet() and @avoided.is_empty() }

pub fn Needs.is_just_vegetarian(self) -> Bool { self == Needs { is_vegetarian: true } }

// Whatever meets these needs meets the others too.
pub spec fn Needs.cover(self, others: Needs) -> Bool {
  (@is_vegetarian or not others.is_vegetarian)
    and (@is_vegan or not others.is_vegan)
    and every allergen in others.avoided { @avoided.has(allergen) }
}

// This looks only at the recipe itself, and not at its parts.
pub fn Needs.admit(self, recipe: Recipe) -> Bool {
  (not @is_vegetarian or recipe.is_vegetarian_itself())
    and (not @is_vegan or recipe.is_vegan_itself())
    and (@avoided.is_empty() or not recipe.is_unknown() and not @avoided.any(it => recipe.has(it)))
}

// Gives a heading such as "Vegan menu without peanuts or soy".
pub fn Needs.menu_title(self) -> Text {
  title = if @is_vegan { "Vegan menu" } else if @is_vegetarian { "Vegetarian menu" } else { "Menu" }
  if @avoided.is_empty() {
    title
  } else {
    "{title} without {allergen_list(@avoided, last_joint: "or")}"
  }
}

// Gives a few words such as "vegan, no peanuts, no soy".
pub fn Needs.summary(self) -> Text {
  var words = @avoided.map(allergen => "no {allergen.label}")
  if @has_diet() {
    words.insert(0, if @is_vegan { "vegan" } else { "vegetarian" })
  }

  if words.is_empty() { "none" } else { words.join(", ") }
}
