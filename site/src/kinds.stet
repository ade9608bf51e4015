// What each kind of entry is called, and what it can hold.
import ./recipe { Kind }

pub table noun(kind: Kind) -> Literal {
  :menu          => "menu"
  :section       => "section"
  :set           => "set"
  :dish          => "dish"
  :sauce         => "sauce"
  :choice(_)     => "choice"
  :ingredient(_) => "ingredient"
}

pub table can_hold(outer: Kind, inner: Kind) -> Bool {
  :menu          | :section   => true
  :menu          | _          => false
  :ingredient(_) | _          => false
  _              | :menu      => false
  _              | :section   => false
  :section       | :set       => true
  _              | :set       => false
  :section       | :choice(_) => false
  :choice(_)     | :choice(_) => false
  :sauce         | :dish      => false
  _              | _          => true
}

pub fn is_in_pantry(kind: Kind) -> Bool { kind is :ingredient(_) | :sauce }

pub fn can_run_out(kind: Kind) -> Bool { is_in_pantry(kind) or kind == :dish }

// Only these can have a stand-in, or be one.
pub fn can_be_swapped(kind: Kind) -> Bool { kind is :ingredient(source) and source != :request }

pub fn is_dish_or_set(kind: Kind) -> Bool { kind is :dish | :set }

// A choice's parts are options, and a section's are sold one by one.
pub fn has_fixed_parts(kind: Kind) -> Bool { kind is :set | :dish | :sauce }

// A dish may share its name with an ingredient, and a choice or a section with anything.
pub fn need_different_names(a: Kind, b: Kind) -> Bool {
  is_in_pantry(a) and is_in_pantry(b) or is_dish_or_set(a) and is_dish_or_set(b)
}

// A section gives each dish its price, and a choice may charge extra for an option. Whatever else a
// set or a dish is made of comes with it.
pub fn charges_for_parts(kind: Kind) -> Bool { kind is :section | :choice(_) }
