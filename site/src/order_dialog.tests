import test_tabs { BrowserTab, css, open_tab, wait }
import ./driving { open_entry, toggle }
import ./reading { bill, dishes, obstacles, picked, printed, verdict }

with test_tabs

const no_tofu = "We took out Tofu, which could no longer be had."

fn open_dish(tab: BrowserTab, name: Str) { tab.click(css("[data-dish=\"{name}\"] button")) }

test "every starting price opens a complete order at that price" {
  tab = open_tab("/")
  toggle(tab, ["Squid", "Coconut"])
  expect dishes(tab).size == 13
  for dish in dishes(tab) {
    price = printed(tab, dish, ".price")[0].replace("from ", "")
    open_dish(tab, dish)
    expect tab.texts(css(".total")) == ["Total {price}"]
    tab.click("Close")
  }
}

test "picks inside a set's dishes add to its total, and decide whether it's vegetarian" {
  tab = open_tab("/")
  open_dish(tab, "Hammock lunch")
  expect bill(tab) == [
    "Hammock lunch ฿160", "Pad thai", "Tofu", "Fish sauce", "Young coconut", "Total ฿160",
    "Not vegetarian",
  ]
  tab.click("Pad thai, Seasoning: Soy sauce")
  expect tab.texts(css(".diet")) == ["Vegetarian"]
  tab.click("Pad thai, Toppings: Dried shrimp")
  tab.click("Drink: Thai iced tea")
  expect tab.texts(css(".total, .diet")) == ["Total ฿185", "Not vegetarian"]

  // The shrimp goes with the dish that it was on.
  tab.click("Main: Pad kra pao")
  expect tab.texts(css(".total")) == ["Total ฿170"]
  tab.click("Back to the cheapest")
  expect tab.texts(css(".total")) == ["Total ฿160"] and tab.is_checked("Main: Pad thai")
}

test "pick two has no total while it's short, and takes no more when it's full" {
  tab = open_tab("/")
  open_dish(tab, "Fisherman's supper")
  expect tab.is_disabled("From the boat: Lime sea bass")
  tab.click("From the boat: Tamarind prawns")
  expect tab.texts(css(".total, .missing")) == ["Pick 1 more for From the boat."]
  tab.click("From the boat: Lime sea bass")
  expect tab.texts(css(".total, .missing")) == ["Total ฿680"]
}

test "the vegetarian switch takes out what isn't vegetarian, and shuts those options" {
  tab = open_tab("/")
  open_dish(tab, "Green curry")
  tab.click("Protein: Pork")
  tab.click("Make it vegetarian")
  expect bill(tab) == [
    "Green curry ฿130",
    "Jasmine rice",
    "We took out Pork, which didn't suit this guest.",
    "We took out House paste, which didn't suit this guest.",
    "Pick 1 more for Protein.",
    "Pick 1 more for Curry paste.",
  ]
  tab.click("Back to the cheapest")
  expect bill(tab)
    == ["Green curry ฿130", "Tofu", "Jay paste ฿10", "Jasmine rice", "Total ฿140", "Vegetarian"]
  expect tab.is_disabled("Curry paste: House paste")
  expect tab.texts(css(".gone small")).last() == "Shrimp paste isn't vegetarian."
}

test "a dish that can't be vegetarian says why" {
  tab = open_tab("/")
  open_dish(tab, "Tom yum")
  tab.click("Make it vegetarian")
  expect obstacles(tab) == [
    "This can't be made vegetarian today.",
    "Dried shrimp isn't vegetarian (in Chilli jam, in Tom yum broth).",
  ]
}

test "the vegetarian switch offers nothing that has run out" {
  tab = open_tab("/")
  toggle(tab, ["Peanuts"])
  open_dish(tab, "Pad thai")
  tab.click("Make it vegetarian")
  expect tab.texts(css(".answer:not(.gone) .name")) == ["Tofu", "Soy sauce"]
  expect tab.is_disabled("Toppings: Peanuts")
  tab.click("Close")

  toggle(tab, ["Tofu"])
  open_dish(tab, "Pad thai")
  tab.click("Make it vegetarian")
  expect obstacles(tab) == [
    "This can't be made vegetarian today.",
    "Protein has no vegetarian option today.",
    "We're out of Tofu.",
    "Chicken isn't vegetarian.",
    "Pork isn't vegetarian.",
    "Squid isn't vegetarian.",
    "Prawns isn't vegetarian.",
  ]
  expect tab.count(css(".answer, .total")) == 0
}

test "a dish inside a set offers only what's in stock, and then only what's vegetarian" {
  tab = open_tab("/")
  toggle(tab, ["Squid", "Peanuts"])
  open_dish(tab, "Hammock lunch")
  on_offer = css(".inner .answer:not(.gone) .name")
  expect tab.texts(on_offer)
    == ["Tofu", "Chicken", "Pork", "Prawns", "Fish sauce", "Soy sauce", "Dried shrimp"]
  tab.click("Make it vegetarian")
  expect tab.texts(on_offer) == ["Tofu", "Soy sauce"]
}

test "an optional pick can be taken back" {
  tab = open_tab("/")
  open_dish(tab, "Pad kra pao")
  expect tab.texts(css("legend"))
    == ["Protein pick 1", "Wok sauce pick 1", "Rice pick 1", "On top optional"]
  tab.click("On top: Egg")
  expect tab.texts(css(".total")) == ["Total ฿115"]
  tab.click("On top: Egg")
  expect tab.texts(css(".total")) == ["Total ฿100"]
}

test "pick one to two takes a second, and then either can go" {
  tab = open_tab("/")
  open_dish(tab, "Fruit shake")
  expect tab.texts(css("legend")) == ["Fruit pick 1 to 2"]
  tab.click("Fruit: Mango")
  expect tab.texts(css(".total")) == ["Total ฿{50 + 10 + 25}"]
    and tab.is_disabled("Fruit: Pineapple")
  tab.click("Fruit: Banana")
  expect tab.texts(css(".total")) == ["Total ฿{50 + 25}"]
}

test "a dish with nothing to pick is called vegetarian only if it is" {
  tab = open_tab("/")
  for (dish, diet) in [("Grilled squid", "Not vegetarian"), ("Spring rolls", "Vegetarian")] {
    open_dish(tab, dish)
    expect tab.texts(css(".diet")) == [diet]
    tab.click("Close")
  }
}

test "an open order follows what another tab sells out" {
  (counter, kitchen) = (open_tab("/"), open_tab("/"))
  open_dish(counter, "Green curry")
  counter.click("Protein: Squid")
  counter.click("Rice: Coconut rice")
  expect counter.texts(css(".total")) == ["Total ฿185"]
  toggle(kitchen, ["Squid"])
  wait(1s)
  no_squid = "We took out Squid, which could no longer be had."
  counter.click("Curry paste: Jay paste")
  expect verdict(counter) == [no_squid, "Pick 1 more for Protein."]
  toggle(kitchen, ["Coconut"])
  wait(1s)
  expect counter.is_visible("This can't be made today.")
  expect counter.texts(css(".lost"))
    == [no_squid, "We took out Coconut rice, which could no longer be had."]
}

test "an untouched dialog follows the cheapest order, and so does one that starts over" {
  (counter, kitchen) = (open_tab("/"), open_tab("/"))
  open_dish(counter, "Pad thai")
  toggle(kitchen, ["Tofu"])
  wait(1s)
  expect counter.texts(css(".lost, .total")) == ["Total ฿130"]
  counter.click("Protein: Pork")
  toggle(kitchen, ["Pork", "Tofu"])
  wait(1s)
  expect counter.count(css(".lost")) == 1
  counter.click("Back to the cheapest")
  expect counter.texts(css(".lost, .total")) == ["Total ฿110"]
}

test "a guest who presses Tofu, which is already picked, never gets chicken" {
  (counter, kitchen) = (open_tab("/"), open_tab("/"))
  open_dish(counter, "Pad thai")
  match each("click", "click its name", "tap", "space", "enter") {
    "click" => counter.click("Protein: Tofu")
    "click its name" => counter.click(css(".answer .name", text: "Tofu"))
    "tap" => counter.tap("Protein: Tofu")
    key => counter.press_in("Protein: Tofu", key)
  }

  expect picked(counter) == ["Tofu", "Fish sauce"]
  expect verdict(counter) == ["Total ฿110", "Not vegetarian"]
  toggle(kitchen, ["Tofu"])
  wait(1s)
  expect picked(counter) == ["Fish sauce"]
  expect verdict(counter) == [no_tofu, "Pick 1 more for Protein."]
  counter.click("Protein: Pork")
  expect picked(counter) == ["Pork", "Fish sauce"]
  expect verdict(counter) == ["Total ฿130", "Not vegetarian"]
}

test "going past the picks with Tab leaves a dialog untouched" {
  (counter, kitchen) = (open_tab("/"), open_tab("/"))
  open_dish(counter, "Pad thai")
  counter.press_in("Protein: Tofu", "tab")
  toggle(kitchen, ["Tofu"])
  wait(1s)
  expect picked(counter) == ["Chicken", "Fish sauce"]
  expect verdict(counter) == ["Total ฿130", "Not vegetarian"]
}

test "pressing a dish that's already picked keeps its picks, and the notice of one that it lost" {
  (counter, kitchen) = (open_tab("/"), open_tab("/"))
  open_dish(counter, "Hammock lunch")
  counter.click("Pad thai, Toppings: Peanuts")
  toggle(kitchen, ["Tofu"])
  wait(1s)
  before = bill(counter)
  expect before.has("Peanuts ฿5") and counter.count(css(".lost")) == 1
  counter.click("Main: Pad thai")
  expect bill(counter) == before
}

test "a pick is named when the owner takes it, or its whole choice, out of the recipe" {
  (counter, office) = (open_tab("/"), open_tab("/"))
  open_dish(counter, "Hammock lunch")
  counter.click("Pad thai, Toppings: Peanuts")
  rows = ["Wok and curry section", "Pad thai ฿110", "Toppings up to 2"]
  (depth, name) = each((3, "Peanuts"), (2, "Toppings"))
  open_entry(office, rows[..depth])
  office.click("Take out {name}")
  wait(1s)
  expect counter.texts(css(".lost, .total"))
    == ["We took out Peanuts, which could no longer be had.", "Total ฿160"]
}

test "a pick that runs out is taken out and named, and the others stay" {
  (counter, kitchen) = (open_tab("/"), open_tab("/"))
  open_dish(counter, "Pad thai")
  counter.click("Toppings: Peanuts")
  expect picked(counter) == ["Tofu", "Fish sauce", "Peanuts"]
  expect verdict(counter) == ["Total ฿115", "Not vegetarian"]

  toggle(kitchen, ["Tofu"])
  wait(1s)
  expect picked(counter) == ["Fish sauce", "Peanuts"]
  expect verdict(counter) == [no_tofu, "Pick 1 more for Protein."]
  counter.click("Protein: Pork")
  expect counter.texts(css(".lost, .total")) == ["Total ฿135"]

  toggle(kitchen, ["Peanuts"])
  wait(1s)
  expect counter.texts(css(".lost, .total"))
    == ["We took out Peanuts, which could no longer be had.", "Total ฿130"]
}

test "an open order gains nothing when a skewer that it left out sells out" {
  (counter, kitchen) = (open_tab("/"), open_tab("/"))
  open_dish(counter, "Beach skewers")
  counter.click("Skewers: Squid")
  counter.click("Skewers: Pork")
  toggle(kitchen, ["Squid"])
  wait(1s)
  expect bill(counter)
    == ["Beach skewers ฿60", "Sweetcorn ฿35", "Pork ฿50", "Nam jim", "Total ฿145", "Not vegetarian"]
}

test "squid that's restocked doesn't get into an open order that was vegetarian" {
  (counter, kitchen) = (open_tab("/"), open_tab("/"))
  toggle(counter, ["Squid"])
  open_dish(counter, "Beach skewers")
  counter.click("Dip: Peanut sauce")
  toggle(kitchen, ["Squid"])
  wait(1s)
  expect counter.texts(css(".total, .diet")) == ["Total ฿140", "Vegetarian"]
}

test "a dialog that closed when its dish was taken out doesn't come back by itself" {
  (counter, office) = (open_tab("/"), open_tab("/"))
  open_dish(counter, "Banana roti")
  expect counter.count(css("dialog")) == 1
  open_entry(office, ["Sweets section"])
  for button in ["Take out Banana roti", "Undo"] {
    office.click(button)
    wait(1s)
    expect counter.count(css("dialog")) == 0
  }
}

test "a dish opens afresh, and as vegetarian from the vegetarian menu" {
  tab = open_tab("/")
  open_dish(tab, "Green curry")
  tab.click("Protein: Pork")
  tab.press("escape")
  tab.click("Vegetarian menu")
  open_dish(tab, "Green curry")
  expect tab.texts(css(".total, .diet")) == ["Total ฿140", "Vegetarian"]
}

test "in the dialog an option's extra counts its required picks, and its leaf means always vegetarian" {
  tab = open_tab("/")
  toggle(tab, ["Squid"])

  // Tom yum is ฿30 in this set, and now needs mushrooms at ฿10.
  expect printed(tab, "Sunset for two", ".choice")[0].ends_with("Tom yum +30")
  open_dish(tab, "Sunset for two")
  expect tab.texts(css("form:first-child .answer")) == ["Satay", "Spring rolls", "Tom yum +฿40"]
  expect tab.texts(css("form:first-child .answer:has(.leaf)")) == ["Spring rolls"]
}
