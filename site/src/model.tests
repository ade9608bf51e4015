// A slow model that lists every complete order, and small random recipes to try it on. It shares
// no code with the rules, apart from their types.
import random
import ./allergens { Allergen }
import ./book { Book, Line, menu_id }
import ./needs { Needs }
import ./order { Order }
import ./random_books { book_with_stand_ins, random_book, ticked_book }
import ./recipe { Id, Kind, Recipe, Rule, Source, Swap }
import ./soundness
import ./terms { Terms }

// One complete order, with its price, its diet, its allergens and its swaps worked out.
pub data Plate {
  order: Order,
  price: Int,
  is_vegetarian: Bool,
  has_egg_or_dairy: Bool,
  allergens: List<Allergen>,
  has_unknown: Bool,
  swaps: List<Swap>,
}

pub fn Plate.suits(self, needs: Needs) -> Bool {
  if needs.is_vegetarian and not @is_vegetarian { return false }
  if needs.is_vegan and (not @is_vegetarian or @has_egg_or_dairy) { return false }
  needs.avoided.all(allergen => not @allergens.has(allergen) and not @has_unknown)
}

// The menu as the kitchen makes it today. Without stand-ins, it's as the book has it.
pub fn kitchen_menu(book: Book, with_stand_ins: Bool = true) -> Recipe {
  as_made(book, menu_id, 0, with_stand_ins)
}

fn as_made(book: Book, id: Id, price: Int, with_stand_ins: Bool) -> Recipe {
  entry = book.entries[id]
  var parts = List<Recipe>()
  for line in entry.lines {
    listed = book.entries[line.part]
    var part = as_made(book, line.part, line.price, with_stand_ins)
    if with_stand_ins and entry.kind is :set | :dish | :sauce and listed.is_sold_out {
      if listed.stand_in is some(stand_in) and not book.entries[stand_in].is_sold_out {
        part = as_made(book, stand_in, 0, with_stand_ins)
        part.swap = Swap { stand_in, name: part.name, usual: line.part, in_place_of: listed.name }
      }
    }

    parts.push(part)
  }

  Recipe {
    id,
    name: entry.name,
    kind: entry.kind,
    price,
    parts,
    is_draft: not entry.is_ready,
    allergens: entry.allergens,
  }
}

pub fn every_plate(recipe: Recipe, sold_out: Set<Id>) -> List<Plate> {
  if recipe.is_draft or sold_out.has(recipe.id) { return [] }

  var plates = List<Plate>()
  for subset in 0..(1 << recipe.parts.size) {
    taken = List.filled_by(recipe.parts.size, i => i).filter(i => (subset >> i) & 1 == 1)
    is_allowed = match recipe.kind {
      :choice(rule) => rule.least <= taken.size <= rule.most
      else => taken.size == recipe.parts.size
    }

    if not is_allowed { continue }

    var so_far: List<Plate> = [bare_plate(recipe)]
    for i in taken {
      so_far = combine(so_far, i, every_plate(recipe.parts[i], sold_out))
    }

    plates.append(so_far)
  }

  plates
}

pub fn with_no_picks(recipe: Recipe) -> Order {
  picks = List<Order?>.filled(recipe.parts.size, none)
  Order { id: recipe.id, name: recipe.name, kind: recipe.kind, price: recipe.price, picks }
}

fn bare_plate(recipe: Recipe) -> Plate {
  allergens = copy (recipe.allergens else [])
  Plate {
    order: with_no_picks(recipe),
    price: recipe.price,
    is_vegetarian: is_safe(recipe) and not allergens.any(it => it is :fish | :shellfish),
    has_egg_or_dairy: recipe.kind == :ingredient(:egg_or_dairy)
      or allergens.any(it => it is :egg | :dairy),
    allergens,
    has_unknown: match recipe.kind {
      :choice(_) | :ingredient(:request) => false
      :ingredient(_) => recipe.allergens is none
      else => recipe.parts.all(part => can_add_no_food(part))
    },
    swaps: if recipe.swap is some(swap) { [swap] } else { [] },
  }
}

fn is_safe(recipe: Recipe) -> Bool {
  match recipe.kind {
    :ingredient(:seafood | :meat | :unchecked) => false
    :ingredient(_) | :choice(_) => true
    else => not recipe.parts.all(part => can_add_no_food(part))
  }
}

fn can_add_no_food(part: Recipe) -> Bool {
  :choice(rule) = part.kind else return part.kind == :ingredient(:request)
  part.parts.count(option => option.kind is :ingredient(:request) | :choice(_)) >= rule.least
}

fn combine(outers: [Plate], at: Size, inners: [Plate]) -> List<Plate> {
  outers.flat_map(outer => inners.map(inner => {
    var order = copy outer.order
    order.picks[at] = inner.order
    Plate {
      order,
      price: outer.price + inner.price,
      is_vegetarian: outer.is_vegetarian and inner.is_vegetarian,
      has_egg_or_dairy: outer.has_egg_or_dairy or inner.has_egg_or_dairy,
      allergens: outer.allergens + inner.allergens,
      has_unknown: outer.has_unknown or inner.has_unknown,
      swaps: outer.swaps + inner.swaps,
    }
  }))
}

// Gives a dish of any shape, and then the sets and dishes of a book, which share their parts.
pub fn random_days(seed: u32) -> List<(Recipe, Terms)> {
  book = random_book(seed)
  var days: List<(Recipe, Terms)> = [random_day(seed)]
  for id, entry in book.entries {
    if entry.kind is :set | :dish {
      days.push((book.write_out(Line { part: id, price: 100 }), book.today()))
    }
  }

  days
}

// Gives the sets and dishes of a book that has ticks, for a guest with some needs.
pub fn random_guests(seed: u32) -> List<(Recipe, Terms)> {
  book = ticked_book(seed)
  terms = Terms { ..book.today(), needs: random_needs(seed) }
  book.entries.keys()
    .filter(id => book.entry(id).kind is :set | :dish)
    .map(id => (book.write_out(Line { part: id, price: 100 }), copy terms))
}

// She always has some need. Whatever she avoids is ticked on an option in the book of the same
// seed.
pub fn random_needs(seed: u32) -> Needs {
  var rng = random.new(seed)
  book = ticked_book(seed)
  options = book.entries.values().filter(it => it.kind is :choice(_)).flat_map(it => it.lines)
  var ticked = options.flat_map(line => copy (book.entry(line.part).allergens else []))
  rng.shuffle(edit ticked)
  ticked.truncate([0, 1, 1, 1, 2][rng.below(5)])
  avoided = Allergen.all.filter(it => ticked.has(it))
  is_vegetarian = rng.below(4) == 0
  Needs { is_vegetarian, is_vegan: rng.below(8) == 0 or avoided.is_empty(), avoided }
}

// Makes a dish whose parts all have different ids, and sells out about one in eight of them.
fn random_day(seed: u32) -> (Recipe, Terms) {
  var rng = random.new(seed), count = 0
  var dish = random_recipe(edit rng, edit count, :dish, 3)
  var terms = Terms {}
  for id in 1..count {
    if rng.below(8) == 0 { terms.sold_out.add(id) }
  }

  (dish, terms)
}

fn random_recipe(edit rng: random.Rng, edit count: Int, kind: Kind, depth: Int) -> Recipe {
  var recipe = Recipe { id: count, name: "Part {count}", kind, price: rng.below(4) * 10 }
  count += 1
  if kind is :ingredient(_) { return recipe }

  for _ in 0..(if kind is :choice(_) { rng.below(5) } else { 1 + rng.below(2) }) {
    inner = random_kind(edit rng, is_leaf: depth == 1 or count > 14)
    recipe.parts.push(random_recipe(edit rng, edit count, inner, depth - 1))
  }

  recipe
}

fn random_kind(edit rng: random.Rng, is_leaf: Bool) -> Kind {
  roll = rng.below(if is_leaf { 4 } else { 12 })
  least = rng.below(3)
  match roll {
    0 => :ingredient(Source.all[rng.below(Source.all.size)])
    1..=3 => :ingredient(:plant)
    4 | 5 => :sauce
    else => :choice(Rule { least, most: max(1, least + rng.below(2)) })
  }
}

fn choices_in(recipe: Recipe) -> List<Id> {
  inner = recipe.parts.flat_map(part => choices_in(part))
  if recipe.kind is :choice(_) { inner + [recipe.id] } else { inner }
}

test "a random book is one that the owner could have written" (seed: u32) {
  soundness.check(random_book(seed))
  soundness.check(ticked_book(seed))
  soundness.check(book_with_stand_ins(seed))
}

test "random dishes often have one choice twice, in an order that takes care to make vegetarian" {
  var found = 0
  for seed in 0..50 {
    for (recipe, terms) in random_days(u32(seed)) {
      choices = choices_in(recipe)
      diets = Set.of(every_plate(recipe, terms.sold_out).map(plate => plate.is_vegetarian))
      if Set.of(choices).size < choices.size and diets.size == 2 { found += 1 }
    }
  }

  expect found >= 25
}

test "random guests can often have some of a dish's orders and not others" {
  var found = 0
  for seed in 0..50 {
    for (recipe, terms) in random_guests(u32(seed)) {
      verdicts = Set.of(every_plate(recipe, terms.sold_out).map(plate => plate.suits(terms.needs)))
      if verdicts.size == 2 { found += 1 }
    }
  }

  expect found >= 50
}

test "random dishes often have a swap in some of their orders and not others" {
  var found = 0
  for seed in 0..50 {
    book = book_with_stand_ins(u32(seed))
    for dish in kitchen_menu(book).parts.flat_map(section => section.parts) {
      swaps = every_plate(dish, book.today().sold_out).map(plate => Set.of(plate.swaps))
      if swaps.any(it => it != swaps[0]) { found += 1 }
    }
  }

  expect found >= 25
}
