// A slow model that lists every complete order, and small random recipes to try it on. It shares
// no code with the rules, apart from their types.
import random
import ./recipe { Id, Kind, Recipe, Rule, Source }
import ./terms { Terms }

// One complete order, flattened.
pub data Plate { price: Int, ids: List<Id>, is_vegetarian: Bool }

pub fn every_plate(recipe: Recipe, sold_out: Set<Id>) -> List<Plate> {
  if sold_out.has(recipe.id) { return [] }

  var plates = List<Plate>()
  for subset in 0..(1 << recipe.parts.size) {
    taken = List.filled_by(recipe.parts.size, i => i).filter(i => (subset >> i) & 1 == 1)
    is_allowed = match recipe.kind {
      :choice(rule) => rule.least <= taken.size <= rule.most
      else => taken.size == recipe.parts.size
    }

    if not is_allowed { continue }

    var so_far: List<Plate> = [
      Plate { price: recipe.price, ids: [recipe.id], is_vegetarian: is_safe(recipe) },
    ]
    for i in taken {
      so_far = combine(so_far, every_plate(recipe.parts[i], sold_out))
    }

    plates.append(so_far)
  }

  plates
}

fn is_safe(recipe: Recipe) -> Bool {
  match recipe.kind {
    :ingredient(:seafood | :meat | :unchecked) => false
    :ingredient(_) | :choice(_) => true
    else => not recipe.parts.all(part => part.kind is :choice(Rule { least: 0, .. }))
  }
}

fn combine(firsts: [Plate], seconds: [Plate]) -> List<Plate> {
  firsts.flat_map(a => seconds.map(b => Plate {
    price: a.price + b.price,
    ids: a.ids + b.ids,
    is_vegetarian: a.is_vegetarian and b.is_vegetarian,
  }))
}

// Makes a dish whose parts all have different ids, and sells out about one in eight of them.
pub fn random_day(seed: u32) -> (Recipe, Terms) {
  var rng = random.new(seed), count = 0
  var dish = random_recipe(edit rng, edit count, :dish, 3)
  var terms = Terms {}
  for id in 1..count {
    if rng.below(8) == 0 { terms.sold_out.add(id) }
  }

  (dish, terms)
}

fn random_recipe(edit rng: random.Rng, edit count: Int, kind: Kind, depth: Int) -> Recipe {
  var recipe = Recipe { id: count, name: "Part {count}", kind, price: rng.below(4) * 10 }
  count += 1
  if kind is :ingredient(_) { return recipe }

  for _ in 0..(if kind is :choice(_) { rng.below(5) } else { 1 + rng.below(2) }) {
    inner = random_kind(edit rng, is_leaf: depth == 1 or count > 14)
    recipe.parts.push(random_recipe(edit rng, edit count, inner, depth - 1))
  }

  recipe
}

fn random_kind(edit rng: random.Rng, is_leaf: Bool) -> Kind {
  roll = rng.below(if is_leaf { 4 } else { 12 })
  least = rng.below(3)
  match roll {
    0 => :ingredient(Source.all[rng.below(Source.all.size)])
    1..=3 => :ingredient(:plant)
    4 | 5 => :sauce
    else => :choice(Rule { least, most: max(1, least + rng.below(2)) })
  }
}
