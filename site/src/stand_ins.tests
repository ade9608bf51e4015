// What each screen says while a stand-in is in use.
import test_tabs { BrowserTab, css, open_tab, role, wait }
import ./book { Entry, Line }
import ./driving {
  add, name_stand_in, named, open_entry, open_ingredient, open_using, open_with, show_menu, tick,
  toggle,
}
import ./reading {
  dishes, obstacles, order_allergens, picked, printed, ripple_headings, ripple_rows, stand_in_shown,
  verdict, why_left_out,
}
import ./sample { sample_book }

with test_tabs

const for_lime = "Today with Tamarind in place of Lime"

fn with_swaps(tab: BrowserTab) -> List<Text> { tab.texts(css(".dish:has(.swap) h3")) }

fn swaps(tab: BrowserTab) -> List<Text> { tab.texts(css(".paper .swap")) }

test "a stand-in keeps every dish at its price, and is printed until the restock" {
  tab = open_tab("/")
  (usual, prices) = (tab.texts(css(".paper")), tab.texts(css(".dish .title")))
  name_stand_in(tab, "Lime", "Tamarind")
  expect tab.texts(css(".paper")) == usual

  toggle(tab, ["Lime"])
  for _ in 0..2 {
    expect prices.size == 20 and tab.texts(css(".dish .title")) == prices
    expect with_swaps(tab) == [
      "Sunset for two", "Fisherman's supper", "Som tam", "Tom yum", "Beach skewers",
      "Grilled squid", "Lime sea bass",
    ]
    expect swaps(tab) == List<Text>.filled(7, for_lime)
    tab.reload()
  }

  tab.set_printing(true)
  expect tab.is_visible(css(`[data-dish="Som tam"] .swap`))
  tab.set_printing(false)

  tab.click("Restock all")
  expect tab.texts(css(".paper")) == usual
  open_ingredient(tab, "Lime")
  expect stand_in_shown(tab) == "Tamarind"
}

test "a sauce that's marked sold out stays so, and its swap goes with it" {
  tab = open_using("Tamarind", "Lime")
  before = dishes(tab)
  toggle(tab, ["Nam jim"])
  after = dishes(tab)
  expect before.filter(dish => not after.has(dish))
    == ["Fisherman's supper", "Grilled squid", "Lime sea bass"]
  expect printed(tab, "Beach skewers", ".choice").last() == "Dip pick 1 Peanut sauce"
  expect with_swaps(tab) == ["Sunset for two", "Som tam", "Tom yum"]
}

test "a stand-in's own stand-in isn't used" {
  tab = open_using("Tamarind", "Lime")
  toggle(tab, ["Tamarind"])
  before = dishes(tab)
  expect before.size == 11 and swaps(tab).is_empty()

  name_stand_in(tab, "Tamarind", "Pineapple")
  expect dishes(tab).filter(dish => not before.has(dish))
    == ["Satay", "Beach skewers", "Tamarind prawns", "Pad thai"]
  expect with_swaps(tab)
    == ["Hammock lunch", "Sunset for two", "Satay", "Beach skewers", "Tamarind prawns", "Pad thai"]
  expect swaps(tab) == List<Text>.filled(6, "Today with Pineapple in place of Tamarind")
  tab.click("Undo")
  expect dishes(tab) == before
}

test "an option isn't swapped, and the dialog gives a swap only once it's in the order" {
  for_mango = "Today with Banana in place of Mango"
  tab = open_using("Banana", "Mango")
  expect printed(tab, "Mango sticky rice", ":is(.price, .swap)") == ["฿110", for_mango]
  expect printed(tab, "Fruit shake", ":is(.choice, .swap)")
    == ["Fruit pick 1 to 2 Banana +10 · Pineapple +15"]
  expect printed(tab, "Sunset for two", ".swap") == [for_mango]

  tab.click("Sunset for two")
  expect verdict(tab) == ["Total ฿420", "Not vegetarian"]
  tab.click("Dessert: Mango sticky rice")
  expect verdict(tab) == [for_mango, "Total ฿450", "Not vegetarian"]
  tab.click("Mains: Pad thai")
  expect verdict(tab) == [for_mango, "Pick 1 more for Mains."]
}

test "two may stand in for each other, even in a recipe that has both" {
  tab = open_using("Lime", "Lemongrass")
  name_stand_in(tab, "Lime", "Lemongrass")
  expect dishes(tab).size == 20
  for dish in ["Tom yum", "Green curry"] {
    expect printed(tab, dish, ".swap") == ["Today with Lime in place of Lemongrass"]
  }

  tab.click("Fisherman's supper")
  tab.click("From the boat: Tamarind prawns")
  tab.click("From the boat: Lime sea bass")
  expect verdict(tab) == ["Today with Lime in place of Lemongrass", "Total ฿680", "Not vegetarian"]
  tab.click("Close")

  toggle(tab, ["Lime"])
  expect dishes(tab).size == 14 and swaps(tab).is_empty()
}

test "an open order keeps its picks when another tab brings in a stand-in" {
  (counter, kitchen) = (open_tab("/"), open_tab("/"))
  name_stand_in(counter, "Lime", "Tamarind")
  counter.click("Som tam")
  for pick in ["Heat: Thai hot", "Toppings: Peanuts"] { counter.click(pick) }
  expect verdict(counter) == ["Total ฿95", "Not vegetarian"]

  toggle(kitchen, ["Lime"])
  wait(1s)
  expect picked(counter) == ["Fish sauce", "Thai hot", "Peanuts"]
  expect verdict(counter) == [for_lime, "Total ฿95", "Not vegetarian"]

  toggle(kitchen, ["Tamarind"])
  wait(1s)
  expect obstacles(counter) == ["This can't be made today.", "We're out of Lime."]

  kitchen.click("Restock all")
  wait(1s)
  expect verdict(counter) == ["Total ฿95", "Not vegetarian"]
}

test "a stand-in's allergens are labeled, and keep a dish from a guest who avoids them" {
  tab = open_using("Peanuts", "Lime")
  expect printed(tab, "Grilled squid", ".allergens") == ["Contains peanuts, shellfish and fish"]
  tab.click("Grilled squid")
  expect order_allergens(tab)[0] == "peanuts from Peanuts"
  tab.click("Close")

  tab.click("Avoid peanuts")
  expect why_left_out(tab, "Grilled squid") == "Peanuts has peanuts (in Nam jim)."

  // The set is still on, but none of her orders has the swap.
  expect dishes(tab).has("Sunset for two") and swaps(tab).is_empty()
}

test "a stand-in that's unknown is said to be, in an order and in a reason" {
  tab = open_using("Tamarind", "Lime")
  tick(tab, "Tamarind", "None of these")
  tab.click("Som tam")
  expect verdict(tab) == [for_lime, "Total ฿90", "Not vegetarian"]
  expect order_allergens(tab) == ["fish from Fish sauce", "unknown for Tamarind"]
  tab.click("Close")

  tab.click("Avoid sesame")
  expect why_left_out(tab, "Tom yum")
    == "Allergens are unknown for Tamarind (in Chilli jam and Tom yum broth itself)."
}

test "a stand-in can make a sauce suit, and the restock then takes that pick out" {
  (counter, kitchen) = (open_using("Soy sauce", "Fish sauce"), open_tab("/"))
  counter.click("Vegetarian menu")
  counter.click("Beach skewers")
  for dip in ["Peanut sauce", "Nam jim"] { counter.click("Dip: {dip}") }
  expect verdict(counter)
    == ["Today with Soy sauce in place of Fish sauce", "Total ฿140", "Vegetarian"]

  kitchen.click("Restock all")
  wait(1s)
  expect verdict(counter)
    == ["We took out Nam jim, which didn't suit this guest.", "Pick 1 more for Dip."]
}

test "the restock takes out a pick that was already selected when the guest pressed it" {
  (counter, kitchen) = (open_using("Soy sauce", "Shrimp paste"), open_tab("/"))
  counter.click("Avoid shellfish")
  counter.click("Green curry")
  counter.click("Curry paste: House paste")
  expect counter.texts(css(".total")) == ["Total ฿130"]

  kitchen.click("Restock all")
  wait(1s)
  expect picked(counter) == ["Tofu", "Jasmine rice"]
  expect verdict(counter)
    == ["We took out House paste, which didn't suit this guest.", "Pick 1 more for Curry paste."]
}

test "a set names its stand-in once, a sauce that's sold alone is swapped, and a lime is off" {
  tab = open_tab("/")
  name_stand_in(tab, "Lime", "Tamarind")
  open_entry(tab, ["Set meals section"])
  for part in ["Lime ingredient", "Nam jim sauce"] { add(tab, part[..3], part) }
  open_entry(tab, ["Hammock lunch ฿160"])
  for part in ["Lime", "Tamarind"] { add(tab, part, "{part} ingredient") }
  show_menu(tab)
  expect dishes(tab).has("Lime")

  toggle(tab, ["Lime"])
  expect printed(tab, "Hammock lunch", ":is(.swap, .included)") == [for_lime, "With Tamarind"]
  expect printed(tab, "Nam jim", ".swap") == [for_lime]
  expect dishes(tab).size == 21 and not dishes(tab).has("Lime")
}

test "the pantry says what's being used, for as long as it is" {
  tab = open_using("Tamarind", "Lime")
  marked = css(".jar:is(.sold_out, .blocked) :is(.name, small)")
  expect tab.texts(marked) == ["Lime", "using Tamarind"]
  toggle(tab, ["Tamarind"])
  expect tab.texts(marked)[..3] == ["Lime", "Tamarind", "Peanut sauce"]
  tab.click("Restock all")
  expect tab.texts(css(".jar small")).is_empty()
}

test "the recipe book says so on a fixed part, and not on an option" {
  tab = open_using("Banana", "Mango")
  open_entry(tab, ["Sweets section", "Mango sticky rice ฿110"])
  expect tab.texts(css(".line .badge")) == ["using Banana"]
  open_entry(tab, ["Drinks section", "Fruit shake ฿50", "Fruit pick 1 to 2"])
  expect tab.texts(css(".line .badge")) == ["not today"]
}

fn wave(tab: BrowserTab, state: Str) -> List<Text> {
  tab.texts(css(".mark.{state} .name")).sorted()
}

test "the ripple reports nothing that a stand-in has saved" {
  calm = "With stand-ins, everything is still on the menu."
  tab = open_using("Tamarind", "Lime")
  expect tab.texts(css(".summary")) == ["{calm} Tap a dish to price an order."]
  tab.click(role(:tab, "Ripple"))
  expect ripple_headings(tab).is_empty() and tab.is_visible(calm)
  expect wave(tab, "sold_out") == ["Lime"] and tab.count(css(".mark")) == 4
  expect wave(tab, "holds") == ["Nam jim", "Som tam", "Tom yum broth"]
}

test "it still reports the ingredient where it's an option" {
  tab = open_using("Banana", "Mango")
  tab.click("See why")
  expect ripple_headings(tab) == ["With fewer options 1"]
  expect ripple_rows(tab, "With fewer options") == [("Fruit shake", "No Mango.")]
}

test "it reports what a stand-in costs a vegetarian" {
  tab = open_using("Pork", "Rice noodles")
  expect printed(tab, "Spring rolls", ".vegetarian").is_empty()
  tab.click("See why")
  expect ripple_headings(tab) == ["Starting higher 1", "No longer vegetarian 2"]
  expect ripple_rows(tab, "Starting higher") == [("Sunset for two", "Vegetarian ฿430 → ฿450")]
  expect ripple_rows(tab, "No longer vegetarian")
    == [("Spring rolls", "Pork isn't vegetarian."), ("Pad thai", "Pork isn't vegetarian.")]
  expect wave(tab, "changed") == ["Mains", "Pad thai", "Spring rolls", "Sunset for two"]
}

test "on a phone, many swaps with long names fit, and leave room for the picks" {
  var book = sample_book()
  name = "Sweet and sour tamarind paste from the morning market in Saladan"
  stand_in = book.add(Entry { name, kind: :ingredient(:plant) })
  for i in 0..12 {
    part =
      book.add(Entry { name: "Herb {i}", kind: :ingredient(:plant), is_sold_out: true, stand_in })
    book.entry(named(book, "Som tam")).lines.push(Line { part })
  }

  tab = open_with(book)
  tab.resize(360, 740)
  expect not tab.overflows_horizontally(css("html"))
  tab.click("Som tam")
  expect tab.count(css("dialog .swap")) == 12 and tab.bounding_box(css(".verdict")).height < 370
  tab.click("Close")
  open_entry(tab, ["Small plates section", "Som tam ฿90"])
  expect not tab.overflows_horizontally(css("html"))
  tab.click("Open Herb 0")
  expect stand_in_shown(tab) == name and not tab.overflows_horizontally(css("html"))
}
