// Opens the page on random books, and compares all that a guest reads with paper_model.tests.
import test_tabs { BrowserTab, css, role }
import ./book { Book }
import ./driving { open_with, toggle }
import ./model { every_plate, kitchen_menu, random_needs }
import ./needs { Needs }
import ./order { Order }
import ./paper_model { Day, day_of, first_choices, how_many, series, swap_lines, what_it_brings }
import ./random_books { book_with_stand_ins, random_book, ticked_book }
import ./reading { dishes, left_out_dishes, printed, ripple_rows }
import ./recipe { Recipe }

with test_tabs

// Each book takes a page load, and about a third of a second.
const book_count = 50

fn printout(tab: BrowserTab) -> List<Text> {
  notes = ".included, .advice, .extras-note, .allergens, .vegetarian"
  tab.texts(css(".paper :is(h2, h3, .price, .base, .choice, {notes})"))
}

// Each dish that the model expects on the paper, with a selector for it. A dish is often in two
// sections, at different prices, so its name alone wouldn't do.
fn dishes_on_paper(day: Day, menu: Recipe) -> List<(Recipe, Text)> {
  var found = List<(Recipe, Text)>()
  for row, section in menu.parts.filter(it => not day.on_offer(it).is_empty()) {
    for dish in day.on_offer(section) {
      found.push((dish, ".sections > :nth-child({row + 1}) [data-dish={dish.name}]"))
    }
  }

  found
}

// Switches these needs on, in the ".guest" bar above the menu or in the "dialog".
fn choose(tab: BrowserTab, place: Str, needs: Needs) {
  if needs.is_vegetarian { tab.click(css("{place} .diets label:first-child input")) }
  if needs.is_vegan { tab.click(css("{place} .diets label:last-child input")) }
  for it in needs.avoided { tab.click(css("{place} [aria-label=\"Avoid {it.label}\"]")) }
}

test "both menus print just what can be ordered, as an ingredient goes and comes back" {
  seed = u32(each(0..book_count))
  var book = random_book(seed)
  tab = open_with(book)
  ingredient = 1 + seed % 7
  for is_vegetarian in [false, true] {
    if is_vegetarian { tab.click("Vegetarian menu") }
    expect printout(tab) == day_of(book, Needs { is_vegetarian }).menu(book.whole_menu())

    toggle(tab, [book.entry(ingredient).name])
    book.entry(ingredient).is_sold_out = not book.entry(ingredient).is_sold_out
    expect printout(tab) == day_of(book, Needs { is_vegetarian }).menu(book.whole_menu())
  }
}

// Reads an option's extra off a line such as "Rice pick 1 Plain · Sticky +10".
fn extra_on(line: Str, choice: Str, option: Str) -> Int? {
  pieces = line.split_text(" · ").list()
  if not is_named_in(pieces[0], choice) { return none }
  piece = try pieces.first_where(it => is_named_in(it, option))
  if piece.cut('+') is (_, some(digits)) { digits.to_int() } else { 0 }
}

fn is_named_in(piece: Str, name: Str) -> Bool { piece.words().list().has(name) }

// A guest looks for an option's choices under its own dish, if it has one, and otherwise reads on.
fn add_up(order: Order, lines: [Text], paper: Map<Text, List<Text>>) -> Int {
  var extras = 0
  for pick in order.picks.filter_map(it => it) {
    if order.kind is :choice(_) {
      found = Set.of(lines.filter_map(line => extra_on(line, order.name, pick.name)))
      expect found.size == 1
      for extra in found { extras += extra }
      extras += add_up(pick, paper.get(pick.name) else lines, paper)
    } else {
      extras += add_up(pick, lines, paper)
    }
  }

  extras
}

test "on both menus, every order costs its printed base price plus its picks' printed extras" {
  book = random_book(u32(each(0..book_count)))
  tab = open_with(book)
  for is_vegetarian in [false, true] {
    if is_vegetarian { tab.click("Vegetarian menu") }
    expect_sums(tab, book, day_of(book, Needs { is_vegetarian }))
  }
}

fn expect_sums(tab: BrowserTab, book: Book, day: Day) {
  paper = Map.of(dishes(tab), name => (name, printed(tab, name, ".choice")))
  for (dish, place) in dishes_on_paper(day, book.whole_menu()) {
    figure = tab.texts(css("{place} :is(.price, .base)")).last() else panic("it has a price")
    base = figure.words().list().filter_map(word => word.strip_prefix("฿")?.to_int())[0]
    for plate in day.plates(dish) {
      expect base + add_up(plate.order, paper[dish.name], paper) == plate.price
    }
  }
}

test "a guest's menu prints just what suits and adds up, and the rest is listed under it" {
  seed = u32(each(0..book_count))
  book = ticked_book(seed)
  tab = open_with(book)
  expect printout(tab) == day_of(book, Needs {}).menu(book.whole_menu())

  day = day_of(book, random_needs(seed))
  choose(tab, ".guest", day.needs)
  expect printout(tab) == day.menu(book.whole_menu())
  expect left_out_dishes(tab) == day.left_out(book.whole_menu())
  expect_sums(tab, book, day)
}

test "each printed dish opens at its own price, and offers just what can be had" {
  seed = u32(each(0..book_count))
  book = random_book(seed)
  tab = open_with(book)
  today = day_of(book, Needs {})
  for (dish, place) in dishes_on_paper(today, book.whole_menu()) {
    tab.click(css("{place} button"))
    expect_order(tab, dish, today)
    tab.click("Make it vegetarian")
    expect_order(tab, dish, today.vegetarian())
    tab.click("Close")
  }
}

test "given a guest's needs, each dish's dialog offers just what suits" {
  seed = u32(each(0..book_count))
  book = ticked_book(seed)
  tab = open_with(book)
  (today, hers) = (day_of(book, Needs {}), day_of(book, random_needs(seed)))
  for (dish, place) in dishes_on_paper(today, book.whole_menu()) {
    if dish.kind is not (:set | :dish) { continue }

    tab.click(css("{place} button"))
    choose(tab, "dialog", hers.needs)
    expect_order(tab, dish, hers)
    tab.click("Close")
  }
}

test "with stand-ins, each menu and dialog goes by what's on the plate, and gives its swaps" {
  seed = u32(each(0..book_count))
  book = book_with_stand_ins(seed)
  (tab, menu) = (open_with(book), kitchen_menu(book))
  for needs in [Needs {}, random_needs(seed)] {
    day = day_of(book, needs)
    choose(tab, ".guest", needs)
    expect printout(tab) == day.menu(menu)
    expect left_out_dishes(tab) == day.left_out(menu)
    for (dish, place) in dishes_on_paper(day, menu) {
      expect tab.texts(css("{place} .swap")).sorted() == swap_lines(day.plates(dish))

      tab.click(css("{place} button"))
      expect_order(tab, dish, day)
      (said, start) = (tab.texts(css("dialog .swap")).sorted(), day.start(dish))
      expect day.plates(dish).any(plate => plate.price == start and swap_lines([plate]) == said)
      tab.click("Close")
    }
  }
}

test "the owner is warned of just the swaps that bring an allergen, and of each dish's gain" {
  seed = u32(each(0..book_count))
  book = book_with_stand_ins(seed)
  (tab, today) = (open_with(book), day_of(book, Needs {}))
  choose(tab, ".guest", random_needs(seed))
  counted = tab.texts(css(".print-again")).map(text => text.cut(' ').0.to_int() else -1)
  tab.click(role(:tab, "Ripple"))
  listed = ripple_rows(tab, "New allergens")

  var rows = Map<Text, Set<Text>>(), warned = Set<Text>()
  usual = kitchen_menu(book, with_stand_ins: false).parts.flat_map(section => section.parts)
  for at, dish in kitchen_menu(book).parts.flat_map(section => section.parts) {
    for swap in Set.of(today.plates(dish).flat_map(plate => plate.swaps)) {
      words = what_it_brings(swap, book) else continue
      rows.get_or_insert("{swap.name} in place of {swap.in_place_of} {words}", Set()).add(dish.name)
      warned.add(dish.name)
    }

    // Whatever the rule, a dish is named if it has an allergen that a full pantry never gives it.
    before = every_plate(usual[at], Set()).flat_map(plate => plate.allergens)
    if today.plates(dish).any(plate => plate.allergens.any(it => not before.has(it))) {
      expect listed.any(row => is_named_in(row.1.replace(",", ""), dish.name))
    }
  }

  expect listed.sorted() == rows.map((swap, names) => (swap, series(names.keys(), "and"))).sorted()
  expect counted == if warned.is_empty() { [] } else { [warned.size] }
  expect rows.is_empty() or not tab.is_visible("The sea is calm")
}

fn expect_order(tab: BrowserTab, dish: Recipe, day: Day) {
  price = day.prices(dish).min() else {
    refusal = if day.needs == Needs { is_vegetarian: true } {
      "This can't be made vegetarian today."
    } else {
      "{dish.name} can't be made for this guest."
    }

    expect tab.texts(css(".obstacles b, .total")) == [refusal]
    return
  }

  expect tab.texts(css(".total")) == ["Total ฿{price}"]
  asked = first_choices(dish).filter(it => it.2.parts.any(option => not option.is_draft))
  expect tab.texts(css("fieldset:not(.inner) legend"))
    == asked.map(((label, rule, _)) => "{label} {how_many(rule.least, rule.most)}")
  offered = first_choices(dish).flat_map(((_, _, choice)) => day.on_offer(choice))
  expect tab.texts(css("fieldset:not(.inner) .answer:not(.gone) .name"))
    == offered.map(option => option.name)
}
