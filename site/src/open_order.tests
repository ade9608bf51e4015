// Puts random orders together on the page, and then changes the pantry from another tab.
import random
import test_tabs { BrowserTab, css, open_tab }
import ./book { Book }
import ./driving { save_elsewhere }
import ./reading { bill, picked }
import ./recipe { Id, Recipe }
import ./sample { sample_book }

with test_tabs

const dishes: List<Text> = [
  "Beach skewers", "Fisherman's supper", "Fruit shake", "Green curry", "Hammock lunch",
  "Sunset for two",
]

fn stock(tab: BrowserTab, sold_out: [Id]) {
  var book = sample_book()
  for id in sold_out { book.entry(id).is_sold_out = true }
  save_elsewhere(tab, book)
}

fn inputs_that_are(tab: BrowserTab, state: Str) -> List<Text> {
  var inputs = List<Text>()
  for row in 1..=tab.count(css(".questions form")) {
    answer = ".questions form:nth-child({row}) .answer"
    for column in 1..=tab.count(css(answer)) {
      input = css("{answer}:nth-child({column}) input{state}")
      if tab.count(input) == 1 { inputs.push(input) }
    }
  }

  inputs
}

fn press_any(tab: BrowserTab, edit rng: random.Rng) {
  inputs = inputs_that_are(tab, ":enabled")
  if not inputs.is_empty() { tab.click(inputs[rng.below(inputs.size)]) }
}

// All that may be on the plate, given the names on the receipt.
fn on_plate(recipe: Recipe, names: [Text]) -> List<Id> {
  taken = recipe.parts.filter(part => not recipe.is_choice() or names.has(part.name))
  [recipe.id] + taken.flat_map(part => on_plate(part, names))
}

test "an order stays as it is while other things run out and come back" {
  name = dishes[each(0..dishes.size)]
  var rng = random.new(u32(each(0..2)))
  book = sample_book()
  dish = book.whole_menu().parts.flat_map(it => it.parts).first_where(it => it.name == name)
    else panic("it's in the sample")
  tab = open_tab("/")
  tab.click(name)

  // One of the cheapest picks is out at first, so that a restock has something better to offer.
  cheapest = picked(tab)
  missing = cheapest[rng.below(cheapest.size)]
  stock(tab, book.entries.keys().filter(id => book.entry(id).name == missing))

  for _ in 0..4 {
    press_any(tab, edit rng)
    before = bill(tab)

    // An unfinished order may need anything, so for that one everything comes back.
    used = on_plate(dish, tab.texts(css(".receipt li > :first-child")))
    options = tab.texts(css(".answer .name"))
    is_finished = tab.count(css(".total")) == 1
    var sold_out = List<Id>()
    for id, entry in book.entries {
      is_passed_over = options.has(entry.name) and not used.has(id)
      if is_finished and is_passed_over and rng.below(2) == 0 { sold_out.push(id) }
    }

    stock(tab, sold_out)
    expect bill(tab) == before
  }
}

// Each pick comes with the question that it answers.
fn picks(tab: BrowserTab) -> List<(Text, Text)> {
  var found = List<(Text, Text)>()
  for row in 1..=tab.count(css(".questions form")) {
    texts = tab.texts(css(".questions form:nth-child({row}) :is(legend, :checked ~ .name)"))
    for name in texts[1..] { found.push((texts[0], name)) }
  }

  found
}

test "whichever pick runs out, it's named, and only the guest puts anything in its place" {
  at = each(0..dishes.size)
  var rng = random.new(u32(at * 3 + each(0..3)))
  book = sample_book()
  tab = open_tab("/")
  tab.click(dishes[at])
  for _ in 0..3 {
    press_any(tab, edit rng)
    before = picks(tab)
    if before.is_empty() { continue }

    gone = before[rng.below(before.size)].1
    stock(tab, book.entries.keys().filter(id => book.entry(id).name == gone))
    after = picks(tab)
    expect after.filter(pick => not before.has(pick) or pick.1 == gone) == []

    // What was picked inside a dish goes with that dish.
    notes = tab.texts(css(".lost"))
    named = before.map(pick => pick.1).filter(name => notes.any(it => it.contains(" {name},")))
    for (question, name) in before.filter(pick => not after.has(pick)) {
      expect named.any(it => it == name or question.starts_with("{it}, "))
    }

    expect (tab.count(css(".total")) == 0) == (tab.count(css(".missing")) > 0)
    stock(tab, [])
    expect picks(tab) == after and tab.texts(css(".lost")) == notes
  }
}

test "once any of the first picks has been pressed, in any way, the page picks nothing for her" {
  set_time_limit(120s)
  book = sample_book()
  tab = open_tab("/")
  tab.click(dishes[each(0..dishes.size)])
  way = each("click", "tap", "space", "enter")
  for input in inputs_that_are(tab, ":checked") {
    match way {
      "click" => tab.click(input)
      "tap" => tab.tap(input)
      key => tab.press_in(input, key)
    }

    before = picks(tab)
    if before.last() is some((_, gone)) {
      stock(tab, book.entries.keys().filter(id => book.entry(id).name == gone))
      expect picks(tab).all(pick => before.has(pick) and pick.1 != gone)
      expect tab.count(css(".lost")) > 0 and tab.count(css(".total")) == 0
      stock(tab, [])
    }

    tab.click("Back to the cheapest")
  }
}
