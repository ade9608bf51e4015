// Opens the page on random books, and compares all that a guest reads with the slow model.
import test_tabs { BrowserTab, css, role }
import ./allergens { Allergen }
import ./book { Book }
import ./driving { open_with, toggle }
import ./model { Plate, every_plate, kitchen_menu, random_needs }
import ./needs { Needs }
import ./order { Order }
import ./random_books { book_with_stand_ins, random_book, ticked_book }
import ./reading { dishes, left_out_dishes, printed, ripple_rows }
import ./recipe { Id, Recipe, Rule, Swap }

with test_tabs

// Each book takes a page load, and about a third of a second.
const book_count = 50

data Day { sold_out: Set<Id>, needs: Needs }

fn day_of(book: Book, needs: Needs) -> Day {
  marked = book.entries.keys().filter(id => book.entry(id).is_sold_out)
  Day { sold_out: Set.of(marked), needs }
}

// Each order that can be had.
fn Day.plates(self, recipe: Recipe) -> List<Plate> {
  every_plate(recipe, @sold_out).filter(plate => plate.suits(@needs))
}

fn Day.prices(self, recipe: Recipe) -> List<Int> { @plates(recipe).map(plate => plate.price) }

fn Day.on_offer(self, outer: Recipe) -> List<Recipe> {
  outer.parts.filter(part => not @prices(part).is_empty())
}

fn Day.start(self, recipe: Recipe) -> Int { @prices(recipe).min() else panic("it's on offer") }

fn Day.vegetarian(self) -> Day {
  Day { ..self, needs: Needs { ..@needs, is_vegetarian: true } }
}

fn Day.has_diet(self) -> Bool { @needs.is_vegetarian or @needs.is_vegan }

// A diet's menu warns of anything that's on today. A vegetarian label goes by the menu that it's
// on.
fn Day.takes_care(self, recipe: Recipe) -> Bool {
  offered = if @has_diet() { every_plate(recipe, @sold_out) } else { @plates(recipe) }
  offered.any(plate => not plate.suits(@vegetarian().needs))
}

// The choices that every order meets, each with the label that it's printed under. Those that would
// read alike are numbered, whether or not they're on today.
fn first_choices(recipe: Recipe, prefix: Str = "") -> List<(Text, Rule, Recipe)> {
  var found = plain_choices(recipe, prefix: prefix)
  labels = found.map(it => "{it.0}")
  for at, label in labels {
    if labels.count(it => it == label) > 1 {
      found[at].0 = "{label} {1 + labels[..at].count(it => it == label)}"
    }
  }

  found
}

fn plain_choices(recipe: Recipe, prefix: Str = "") -> List<(Text, Rule, Recipe)> {
  if recipe.kind is :choice(rule) { return [("{prefix}{recipe.name}", rule, recipe)] }
  recipe.parts.flat_map(
    part => plain_choices(
      part,
      prefix: if part.kind == :dish { "{prefix}{part.name}, " } else { prefix },
    )
  )
}

fn Day.menu(self, menu: Recipe) -> List<Text> {
  on_menu = menu.parts.flat_map(section => @on_offer(section)).map(dish => dish.id)
  var lines = List<Text>()
  for section in menu.parts {
    dishes = @on_offer(section)
    if not dishes.is_empty() { lines.push(section.name) }
    for dish in dishes { lines.append(@dish(dish, on_menu)) }
  }

  lines
}

fn Day.dish(self, dish: Recipe, on_menu: [Id]) -> List<Text> {
  start = @start(dish)
  from = if @prices(dish).any(price => price != start) { "from " } else { "" }
  var lines: List<Text> = [dish.name, "{from}฿{start}"]
  if start > dish.price { lines.push("฿{dish.price} plus your picks") }

  fixed = Set.of(dish.parts.filter(it => it.kind is not :choice(_)).map(it => it.name)).keys()
  if dish.kind == :set and not fixed.is_empty() { lines.push("With {series(fixed, "and")}") }

  lines.append(@choices(dish, "", on_menu))
  if dish.kind == :set and @plates(dish).any(plate => pays_in_a_dish(plate.order, false)) {
    lines.push("Picks that cost more in a dish are extra in this set too.")
  }

  lines.append(@labels(dish))
  if not @has_diet() and @vegetarian().prices(dish).min() is some(price) {
    advised = "Vegetarian from ฿{price}. {@advice(dish, is_set: dish.kind == :set).join(". ")}."
    lines.push(if @takes_care(dish) { advised } else { "Vegetarian" })
  }

  lines
}

fn Day.labels(self, dish: Recipe) -> List<Text> {
  plates = @plates(dish)
  var in_all = List<Text>(), in_some = List<Text>(), lines = List<Text>()
  for allergen in Allergen.all {
    count = plates.count(plate => plate.allergens.has(allergen))
    if count == plates.size { in_all.push(allergen.label) }
    if 0 < count < plates.size { in_some.push(allergen.label) }
  }

  if not in_all.is_empty() { lines.push("Contains {series(in_all, "and")}") }
  if not in_some.is_empty() {
    lines.push("Depending on your picks: {series(in_some, "and")}")
  }

  if plates.any(plate => plate.has_unknown) { lines.push("Ask us about allergens") }
  lines
}

fn Day.left_out(self, menu: Recipe) -> List<Text> {
  today = menu.parts.flat_map(section => Day { ..self, needs: Needs {} }.on_offer(section))
  Set.of(today.filter(dish => @plates(dish).is_empty()).map(dish => dish.name)).keys()
}

fn pays_in_a_dish(order: Order, is_in_dish: Bool) -> Bool {
  is_in_dish and order.price > 0
    or order.picks.any(
      it => it is some(pick) and pays_in_a_dish(pick, is_in_dish or order.kind == :dish)
    )
}

fn Day.choices(self, recipe: Recipe, prefix: Str, on_menu: [Id]) -> List<Text> {
  var lines = List<Text>()
  for (label, rule, choice) in first_choices(recipe, prefix: prefix) {
    options = @on_offer(choice)
    if options.is_empty() { continue }

    names = options.map(option => with_extra(option)).join(" · ")
    lines.push("{label} {how_many(rule.least, min(rule.most, options.size))} {names}")
    for option in options {
      if not on_menu.has(option.id) {
        lines.append(@choices(option, "{option.name}, ", on_menu))
      } else if @has_diet() and @takes_care(option) {
        lines.push("{@own_line(option)}.")
      }
    }
  }

  lines
}

fn with_extra(option: Recipe) -> Text {
  if option.price == 0 { option.name } else { "{option.name} +{option.price}" }
}

fn Day.own_line(self, option: Recipe) -> Text { "{option.name} — {@advice(option).join(". ")}" }

fn Day.with_advice(self, option: Recipe) -> Text {
  if @takes_care(option) { "{option.name} ({@advice(option).join("; ")})" } else { option.name }
}

fn Day.advice(self, recipe: Recipe, is_set: Bool = false) -> List<Text> {
  var sentences = List<Text>()
  for (label, rule, choice) in first_choices(recipe) {
    if not @takes_care(choice) { continue }

    options = @vegetarian().on_offer(choice)
    safe = options.map(option => if is_set { option.name } else { @with_advice(option) })
    words = match rule.least {
      0 => series(safe + ["none"], "or")
      1 => series(safe, "or")
      needed if needed == safe.size => series(safe, "and")
      else => "{how_many(rule.least, rule.most)} of {series(safe, "and")}"
    }

    sentences.push("{label}: {words}")
    for option in options {
      if is_set and @takes_care(option) { sentences.push(@own_line(option)) }
    }
  }

  sentences
}

table how_many(least: Int, most: Int) -> Text {
  0 | 1 => "optional"
  0 | _ => "up to {most}"
  _ | _ => if least == most { "pick {least}" } else { "pick {least} to {most}" }
}

fn series(words: [Text], joint: Str) -> Text {
  match words {
    [only] => only
    [first, last] => "{first} {joint} {last}"
    else => "{words[0]}, {series(words[1..], joint)}"
  }
}

fn printout(tab: BrowserTab) -> List<Text> {
  notes = ".included, .advice, .extras-note, .allergens, .vegetarian"
  tab.texts(css(".paper :is(h2, h3, .price, .base, .choice, {notes})"))
}

// Switches these needs on, in the ".guest" bar above the menu or in the "dialog".
fn choose(tab: BrowserTab, place: Str, needs: Needs) {
  if needs.is_vegetarian { tab.click(css("{place} .diets label:first-child input")) }
  if needs.is_vegan { tab.click(css("{place} .diets label:last-child input")) }
  for it in needs.avoided { tab.click(css("{place} [aria-label=\"Avoid {it.label}\"]")) }
}

test "both menus print just what can be ordered, as an ingredient goes and comes back" {
  seed = u32(each(0..book_count))
  var book = random_book(seed)
  tab = open_with(book)
  ingredient = 1 + seed % 7
  for is_vegetarian in [false, true] {
    if is_vegetarian { tab.click("Vegetarian menu") }
    expect printout(tab) == day_of(book, Needs { is_vegetarian }).menu(book.whole_menu())

    toggle(tab, [book.entry(ingredient).name])
    book.entry(ingredient).is_sold_out = not book.entry(ingredient).is_sold_out
    expect printout(tab) == day_of(book, Needs { is_vegetarian }).menu(book.whole_menu())
  }
}

// Reads an option's extra off a line such as "Rice pick 1 Plain · Sticky +10".
fn extra_on(line: Str, choice: Str, option: Str) -> Int? {
  pieces = line.split_text(" · ").list()
  if not is_named_in(pieces[0], choice) { return none }
  piece = try pieces.first_where(it => is_named_in(it, option))
  if piece.cut('+') is (_, some(digits)) { digits.to_int() } else { 0 }
}

fn is_named_in(piece: Str, name: Str) -> Bool { piece.words().list().has(name) }

// A guest looks for an option's choices under its own dish, if it has one, and otherwise reads on.
fn add_up(order: Order, lines: [Text], paper: Map<Text, List<Text>>) -> Int {
  var extras = 0
  for pick in order.picks.filter_map(it => it) {
    if order.kind is :choice(_) {
      found = Set.of(lines.filter_map(line => extra_on(line, order.name, pick.name)))
      expect found.size == 1
      for extra in found { extras += extra }
      extras += add_up(pick, paper.get(pick.name) else lines, paper)
    } else {
      extras += add_up(pick, lines, paper)
    }
  }

  extras
}

test "on both menus, every order costs its printed base price plus its picks' printed extras" {
  book = random_book(u32(each(0..book_count)))
  tab = open_with(book)
  for is_vegetarian in [false, true] {
    if is_vegetarian { tab.click("Vegetarian menu") }
    expect_sums(tab, book, day_of(book, Needs { is_vegetarian }))
  }
}

fn expect_sums(tab: BrowserTab, book: Book, day: Day) {
  paper = Map.of(dishes(tab), name => (name, printed(tab, name, ".choice")))
  for row, section in book.whole_menu().parts.filter(it => not day.on_offer(it).is_empty()) {
    for dish in day.on_offer(section) {
      place = ".sections > :nth-child({row + 1}) [data-dish={dish.name}]"
      figure = tab.texts(css("{place} :is(.price, .base)")).last() else panic("it has a price")
      base = figure.words().list().filter_map(word => word.strip_prefix("฿")?.to_int())[0]
      for plate in day.plates(dish) {
        expect base + add_up(plate.order, paper[dish.name], paper) == plate.price
      }
    }
  }
}

test "a guest's menu prints just what suits and adds up, and the rest is listed under it" {
  seed = u32(each(0..book_count))
  book = ticked_book(seed)
  tab = open_with(book)
  expect printout(tab) == day_of(book, Needs {}).menu(book.whole_menu())

  day = day_of(book, random_needs(seed))
  choose(tab, ".guest", day.needs)
  expect printout(tab) == day.menu(book.whole_menu())
  expect left_out_dishes(tab) == day.left_out(book.whole_menu())
  expect_sums(tab, book, day)
}

// A dish is often in two sections, at different prices.
test "each printed dish opens at its own price, and offers just what can be had" {
  seed = u32(each(0..book_count))
  book = random_book(seed)
  tab = open_with(book)
  today = day_of(book, Needs {})
  for row, section in book.whole_menu().parts.filter(it => not today.on_offer(it).is_empty()) {
    for dish in today.on_offer(section) {
      tab.click(css(".sections > :nth-child({row + 1}) [data-dish={dish.name}] button"))
      expect_order(tab, dish, today)
      tab.click("Make it vegetarian")
      expect_order(tab, dish, today.vegetarian())
      tab.click("Close")
    }
  }
}

test "given a guest's needs, each dish's dialog offers just what suits" {
  seed = u32(each(0..book_count))
  book = ticked_book(seed)
  tab = open_with(book)
  (today, hers) = (day_of(book, Needs {}), day_of(book, random_needs(seed)))
  for row, section in book.whole_menu().parts.filter(it => not today.on_offer(it).is_empty()) {
    for dish in today.on_offer(section).filter(it => it.kind is :set | :dish) {
      tab.click(css(".sections > :nth-child({row + 1}) [data-dish={dish.name}] button"))
      choose(tab, "dialog", hers.needs)
      expect_order(tab, dish, hers)
      tab.click("Close")
    }
  }
}

fn swap_lines(plates: [Plate]) -> List<Text> {
  swaps = Set.of(plates.flat_map(plate => plate.swaps)).keys()
  swaps.map(swap => "Today with {swap.name} in place of {swap.in_place_of}").sorted()
}

test "with stand-ins, each menu and dialog goes by what's on the plate, and gives its swaps" {
  seed = u32(each(0..book_count))
  book = book_with_stand_ins(seed)
  (tab, menu) = (open_with(book), kitchen_menu(book))
  for needs in [Needs {}, random_needs(seed)] {
    day = day_of(book, needs)
    choose(tab, ".guest", needs)
    expect printout(tab) == day.menu(menu)
    expect left_out_dishes(tab) == day.left_out(menu)
    for row, section in menu.parts.filter(it => not day.on_offer(it).is_empty()) {
      for dish in day.on_offer(section) {
        place = ".sections > :nth-child({row + 1}) [data-dish={dish.name}]"
        expect tab.texts(css("{place} .swap")).sorted() == swap_lines(day.plates(dish))

        tab.click(css("{place} button"))
        expect_order(tab, dish, day)
        (said, start) = (tab.texts(css("dialog .swap")).sorted(), day.start(dish))
        expect day.plates(dish).any(plate => plate.price == start and swap_lines([plate]) == said)
        tab.click("Close")
      }
    }
  }
}

// Gives words such as "brings egg and soy", or none if the owner needn't hear of this swap.
fn what_it_brings(swap: Swap, book: Book) -> Text? {
  usual = book.entries[swap.usual].allergens else []
  ticked = book.entries[swap.stand_in].allergens else return "may bring any allergen"
  added = Allergen.all.filter(it => ticked.has(it) and not usual.has(it)).map(it => "{it.label}")
  if added.is_empty() { none } else { "brings {series(added, "and")}" }
}

test "the owner is warned of just the swaps that bring an allergen, and of each dish's gain" {
  seed = u32(each(0..book_count))
  book = book_with_stand_ins(seed)
  (tab, today) = (open_with(book), day_of(book, Needs {}))
  choose(tab, ".guest", random_needs(seed))
  counted = tab.texts(css(".print-again")).map(text => text.cut(' ').0.to_int() else -1)
  tab.click(role(:tab, "Ripple"))
  listed = ripple_rows(tab, "New allergens")

  var rows = Map<Text, Set<Text>>(), warned = Set<Text>()
  usual = kitchen_menu(book, with_stand_ins: false).parts.flat_map(section => section.parts)
  for at, dish in kitchen_menu(book).parts.flat_map(section => section.parts) {
    for swap in Set.of(today.plates(dish).flat_map(plate => plate.swaps)) {
      words = what_it_brings(swap, book) else continue
      rows.get_or_insert("{swap.name} in place of {swap.in_place_of} {words}", Set()).add(dish.name)
      warned.add(dish.name)
    }

    // Whatever the rule, a dish is named if it has an allergen that a full pantry never gives it.
    before = every_plate(usual[at], Set()).flat_map(plate => plate.allergens)
    if today.plates(dish).any(plate => plate.allergens.any(it => not before.has(it))) {
      expect listed.any(row => is_named_in(row.1.replace(",", ""), dish.name))
    }
  }

  expect listed.sorted() == rows.map((swap, names) => (swap, series(names.keys(), "and"))).sorted()
  expect counted == if warned.is_empty() { [] } else { [warned.size] }
  expect rows.is_empty() or not tab.is_visible("The sea is calm")
}

fn expect_order(tab: BrowserTab, dish: Recipe, day: Day) {
  price = day.prices(dish).min() else {
    refusal = if day.needs == Needs { is_vegetarian: true } {
      "This can't be made vegetarian today."
    } else {
      "{dish.name} can't be made for this guest."
    }

    expect tab.texts(css(".obstacles b, .total")) == [refusal]
    return
  }

  expect tab.texts(css(".total")) == ["Total ฿{price}"]
  asked = first_choices(dish).filter(it => it.2.parts.any(option => not option.is_draft))
  expect tab.texts(css("fieldset:not(.inner) legend"))
    == asked.map(((label, rule, _)) => "{label} {how_many(rule.least, rule.most)}")
  offered = first_choices(dish).flat_map(((_, _, choice)) => day.on_offer(choice))
  expect tab.texts(css("fieldset:not(.inner) .answer:not(.gone) .name"))
    == offered.map(option => option.name)
}
