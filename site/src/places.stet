// Says where a trouble is, in words such as "in Chilli jam, in Tom yum broth". A `Whereabouts`
// decides which places are named, and `Places.text` words them.
import ./recipe { Id, Recipe }
import ./wording { listed }

// A set, a dish or a sauce. A dish may have the same name as a sauce.
pub data Place { id: Id, name: Text }

pub fn Place.of(recipe: Recipe) -> Place { Place { id: recipe.id, name: recipe.name } }

// One spot where a trouble turns up. `inside` has what holds it, from the innermost outward.
pub data Spot { inside: List<Place> = [], is_fixed_part: Bool = false }

fn Spot.fixed_in(self) -> Place? {
  if @is_fixed_part { @inside[0] } else { none }
}

// Where one trouble is. `outermost` is what the reason is about. `twice_in` has each place that has
// the trouble both as a fixed part and deeper.
pub type Whereabouts { outermost: Place, twice_in: Set<Place>, spots: List<Spot> }

pub fn Whereabouts.new(outermost: Recipe, spots: [Spot]) -> Whereabouts {
  fixed_in = Set.of(spots.filter_map(it => it.fixed_in()))
  var twice_in = Set<Place>()
  for spot in spots {
    for at, place in spot.inside {
      if at > 0 and fixed_in.has(place) { twice_in.add(place) }
    }
  }

  // Such a place is named after the deeper one, whichever line comes first in its recipe, so its
  // own spot is passed over.
  deepest = spots.filter(it => not (it.is_fixed_part and twice_in.has(it.inside[0])))
  Whereabouts { outermost: Place.of(outermost), twice_in, spots: deepest }
}

// This is for a shortage, and for any reason in the ripple or the recipe book.
pub fn Whereabouts.first_spot(self) -> Places {
  first = Set.of(@spots[0].inside)
  Places { named: @naming(place => first.has(place)), is_one_nest: true }
}

// This is for a guest's needs. A sauce and a dish that share a name count as one place here.
pub fn Whereabouts.every_spot(self) -> Places {
  named = Set.of(@naming(_ => true)).keys()
  Places { named, is_one_nest: @is_one_nest(named.map(it => it.name)) }
}

// Names the chosen places and those that need "itself", in the order that they're met. The
// outermost is named only if it needs that, since the reader is already looking at it.
fn Whereabouts.naming(self, is_chosen: fn(Place) -> Bool) -> List<Named> {
  itself = @needing_itself(is_chosen)
  var places = Set<Place>()
  for spot in @spots {
    for place in @inner_places(spot) {
      if is_chosen(place) or itself.has(place) { places.add(place) }
    }
  }

  if itself.has(@outermost) { places.add(@outermost) }
  places.keys().map(it => Named { name: it.name, is_itself: itself.has(it) })
}

// These have the trouble as a fixed part, and also in a chosen place inside. Without "itself",
// someone could take it to be enough to leave out the sauce.
fn Whereabouts.needing_itself(self, is_chosen: fn(Place) -> Bool) -> Set<Place> {
  var found = Set<Place>()
  for spot in @spots {
    innermost = spot.inside.find_where(is_chosen) else continue
    for place in spot.inside[innermost + 1..] {
      if @twice_in.has(place) { found.add(place) }
    }
  }

  found
}

// Each place is inside the next if the spot that brings the last of them has them all, in order.
fn Whereabouts.is_one_nest(self, names: [Text]) -> Bool {
  if names.size <= 1 { return true }
  last = names[names.size - 1]
  spot =
    @spots.first_where(it => @inner_places(it).any(place => place.name == last)) else return false
  Set.of(@inner_places(spot).map(it => it.name)).keys() == names
}

// What holds a spot, apart from the outermost place.
fn Whereabouts.inner_places(self, spot: Spot) -> [Place] {
  if spot.inside.last() == @outermost { spot.inside[..spot.inside.size - 1] } else { spot.inside }
}

data Named { name: Text, is_itself: Bool }

// The places that a reason names, in order.
pub type Places { named: List<Named>, is_one_nest: Bool }

// Gives "Chilli jam, in Tom yum broth", or a plain list such as "Nam jim and Grilled squid itself".
pub fn Places.text(self) -> Text {
  words = @named.map(it => if it.is_itself { "{it.name} itself" } else { it.name })
  if @is_one_nest and not @named.any(it => it.is_itself) { return words.join(", in ") }
  listed(Set.of(words).keys(), "and")
}
