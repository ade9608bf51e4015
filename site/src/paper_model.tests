// A slow model of what the page prints, worked out from model.tests' list of every order. It shares
// no code with the page, apart from its types.
import ./allergens { Allergen }
import ./book { Book }
import ./model { Plate, every_plate }
import ./needs { Needs }
import ./order { Order }
import ./recipe { Id, Recipe, Rule, Swap }

// What has run out, and whom the menu is for.
pub data Day { sold_out: Set<Id>, needs: Needs }

pub fn day_of(book: Book, needs: Needs) -> Day {
  marked = book.entries.keys().filter(id => book.entry(id).is_sold_out)
  Day { sold_out: Set.of(marked), needs }
}

// Each order that can be had.
pub fn Day.plates(self, recipe: Recipe) -> List<Plate> {
  every_plate(recipe, @sold_out).filter(plate => plate.suits(@needs))
}

pub fn Day.prices(self, recipe: Recipe) -> List<Int> { @plates(recipe).map(plate => plate.price) }

pub fn Day.on_offer(self, outer: Recipe) -> List<Recipe> {
  outer.parts.filter(part => not @prices(part).is_empty())
}

pub fn Day.start(self, recipe: Recipe) -> Int { @prices(recipe).min() else panic("it's on offer") }

pub fn Day.vegetarian(self) -> Day {
  Day { ..self, needs: Needs { ..@needs, is_vegetarian: true } }
}

fn Day.has_diet(self) -> Bool { @needs.is_vegetarian or @needs.is_vegan }

// A diet's menu warns of anything that's on today. A vegetarian label goes by the menu that it's
// on.
fn Day.takes_care(self, recipe: Recipe) -> Bool {
  offered = if @has_diet() { every_plate(recipe, @sold_out) } else { @plates(recipe) }
  offered.any(plate => not plate.suits(@vegetarian().needs))
}

// The choices that every order meets, each with the label that it's printed under. Those that would
// read alike are numbered, whether or not they're on today.
pub fn first_choices(recipe: Recipe, prefix: Str = "") -> List<(Text, Rule, Recipe)> {
  var found = plain_choices(recipe, prefix: prefix)
  labels = found.map(it => "{it.0}")
  for at, label in labels {
    if labels.count(it => it == label) > 1 {
      found[at].0 = "{label} {1 + labels[..at].count(it => it == label)}"
    }
  }

  found
}

fn plain_choices(recipe: Recipe, prefix: Str = "") -> List<(Text, Rule, Recipe)> {
  if recipe.kind is :choice(rule) { return [("{prefix}{recipe.name}", rule, recipe)] }
  recipe.parts.flat_map(
    part => plain_choices(
      part,
      prefix: if part.kind == :dish { "{prefix}{part.name}, " } else { prefix },
    )
  )
}

pub fn Day.menu(self, menu: Recipe) -> List<Text> {
  on_menu = menu.parts.flat_map(section => @on_offer(section)).map(dish => dish.id)
  var lines = List<Text>()
  for section in menu.parts {
    dishes = @on_offer(section)
    if not dishes.is_empty() { lines.push(section.name) }
    for dish in dishes { lines.append(@dish(dish, on_menu)) }
  }

  lines
}

fn Day.dish(self, dish: Recipe, on_menu: [Id]) -> List<Text> {
  start = @start(dish)
  from = if @prices(dish).any(price => price != start) { "from " } else { "" }
  var lines: List<Text> = [dish.name, "{from}฿{start}"]
  if start > dish.price { lines.push("฿{dish.price} plus your picks") }

  fixed = Set.of(dish.parts.filter(it => it.kind is not :choice(_)).map(it => it.name)).keys()
  if dish.kind == :set and not fixed.is_empty() { lines.push("With {series(fixed, "and")}") }

  lines.append(@choices(dish, "", on_menu))
  if dish.kind == :set and @plates(dish).any(plate => pays_in_a_dish(plate.order, false)) {
    lines.push("Picks that cost more in a dish are extra in this set too.")
  }

  lines.append(@labels(dish))
  if not @has_diet() and @vegetarian().prices(dish).min() is some(price) {
    advised = "Vegetarian from ฿{price}. {@advice(dish, is_set: dish.kind == :set).join(". ")}."
    lines.push(if @takes_care(dish) { advised } else { "Vegetarian" })
  }

  lines
}

fn Day.labels(self, dish: Recipe) -> List<Text> {
  plates = @plates(dish)
  var in_all = List<Text>(), in_some = List<Text>(), lines = List<Text>()
  for allergen in Allergen.all {
    count = plates.count(plate => plate.allergens.has(allergen))
    if count == plates.size { in_all.push(allergen.label) }
    if 0 < count < plates.size { in_some.push(allergen.label) }
  }

  if not in_all.is_empty() { lines.push("Contains {series(in_all, "and")}") }
  if not in_some.is_empty() {
    lines.push("Depending on your picks: {series(in_some, "and")}")
  }

  if plates.any(plate => plate.has_unknown) { lines.push("Ask us about allergens") }
  lines
}

pub fn Day.left_out(self, menu: Recipe) -> List<Text> {
  today = menu.parts.flat_map(section => Day { ..self, needs: Needs {} }.on_offer(section))
  Set.of(today.filter(dish => @plates(dish).is_empty()).map(dish => dish.name)).keys()
}

fn pays_in_a_dish(order: Order, is_in_dish: Bool) -> Bool {
  is_in_dish and order.price > 0
    or order.picks.any(
      it => it is some(pick) and pays_in_a_dish(pick, is_in_dish or order.kind == :dish)
    )
}

fn Day.choices(self, recipe: Recipe, prefix: Str, on_menu: [Id]) -> List<Text> {
  var lines = List<Text>()
  for (label, rule, choice) in first_choices(recipe, prefix: prefix) {
    options = @on_offer(choice)
    if options.is_empty() { continue }

    names = options.map(option => with_extra(option)).join(" · ")
    lines.push("{label} {how_many(rule.least, min(rule.most, options.size))} {names}")
    for option in options {
      if not on_menu.has(option.id) {
        lines.append(@choices(option, "{option.name}, ", on_menu))
      } else if @has_diet() and @takes_care(option) {
        lines.push("{@own_line(option)}.")
      }
    }
  }

  lines
}

fn with_extra(option: Recipe) -> Text {
  if option.price == 0 { option.name } else { "{option.name} +{option.price}" }
}

fn Day.own_line(self, option: Recipe) -> Text { "{option.name} — {@advice(option).join(". ")}" }

fn Day.with_advice(self, option: Recipe) -> Text {
  if @takes_care(option) { "{option.name} ({@advice(option).join("; ")})" } else { option.name }
}

fn Day.advice(self, recipe: Recipe, is_set: Bool = false) -> List<Text> {
  var sentences = List<Text>()
  for (label, rule, choice) in first_choices(recipe) {
    if not @takes_care(choice) { continue }

    options = @vegetarian().on_offer(choice)
    safe = options.map(option => if is_set { option.name } else { @with_advice(option) })
    words = match rule.least {
      0 => series(safe + ["none"], "or")
      1 => series(safe, "or")
      needed if needed == safe.size => series(safe, "and")
      else => "{how_many(rule.least, rule.most)} of {series(safe, "and")}"
    }

    sentences.push("{label}: {words}")
    for option in options {
      if is_set and @takes_care(option) { sentences.push(@own_line(option)) }
    }
  }

  sentences
}

pub fn swap_lines(plates: [Plate]) -> List<Text> {
  swaps = Set.of(plates.flat_map(plate => plate.swaps)).keys()
  swaps.map(swap => "Today with {swap.name} in place of {swap.in_place_of}").sorted()
}

// Gives words such as "brings egg and soy", or none if the owner needn't hear of this swap.
pub fn what_it_brings(swap: Swap, book: Book) -> Text? {
  usual = book.entries[swap.usual].allergens else []
  ticked = book.entries[swap.stand_in].allergens else return "may bring any allergen"
  added = Allergen.all.filter(it => ticked.has(it) and not usual.has(it)).map(it => "{it.label}")
  if added.is_empty() { none } else { "brings {series(added, "and")}" }
}

pub table how_many(least: Int, most: Int) -> Text {
  0 | 1 => "optional"
  0 | _ => "up to {most}"
  _ | _ => if least == most { "pick {least}" } else { "pick {least} to {most}" }
}

pub fn series(words: [Text], joint: Str) -> Text {
  match words {
    [only] => only
    [first, last] => "{first} {joint} {last}"
    else => "{words[0]}, {series(words[1..], joint)}"
  }
}
