import test_tabs { css, open_tab }
import ./driving { open_entry, open_using, show_menu, toggle }
import ./reading { caption, printed, ripple_headings, ripple_rows }

with test_tabs

test "the summary counts what coconut does, and the next screen says why" {
  tab = open_tab("/")
  expect tab.is_visible("Tap an ingredient to mark it sold out. Tap a dish to price an order.")
  toggle(tab, ["Coconut"])
  expect tab.texts(css(".summary .badge"))
    == ["6 off the menu", "1 starting higher", "1 no longer vegetarian", "4 with fewer options"]

  tab.click("See why")
  expect ripple_rows(tab, "Off the menu")[..3] == [
    ("Sunset for two", "Dessert has no option today."),
    ("Satay", "We're out of Coconut (in Coconut milk, in Peanut sauce)."),
    ("Green curry", "We're out of Coconut (in Coconut milk)."),
  ]
  expect ripple_rows(tab, "Starting higher") == [("Hammock lunch", "฿160 → ฿170")]
  expect ripple_rows(tab, "No longer vegetarian")
    == [("Beach skewers", "Dip has no vegetarian option today.")]
  expect ripple_rows(tab, "With fewer options") == [
    ("Hammock lunch", "No Coconut rice or Young coconut."),
    ("Fisherman's supper", "No Coconut rice."),
    ("Beach skewers", "No Peanut sauce."),
    ("Pad kra pao", "No Coconut rice."),
  ]
}

test "a set goes when pick two has one option left" {
  tab = open_tab("/")
  tab.click("Ripple")
  expect tab.is_visible("The sea is calm")
  toggle(tab, ["Squid", "Prawns"])
  expect ripple_rows(tab, "Off the menu") == [
    ("Fisherman's supper", "From the boat needs 2 options, and has only Lime sea bass."),
    ("Grilled squid", "We're out of Squid."),
    ("Tamarind prawns", "We're out of Prawns."),
  ]
  expect caption(tab, "From the boat") == "1 left, needs 2"
}

test "a rise in just the vegetarian price is reported" {
  tab = open_tab("/")
  tab.click("Ripple")
  toggle(tab, ["Green curry", "Jay paste"])
  expect ripple_rows(tab, "Starting higher") == [("Sunset for two", "฿420 → ฿440")]
  toggle(tab, ["Green curry"])
  expect ripple_rows(tab, "Starting higher") == [("Sunset for two", "Vegetarian ฿430 → ฿440")]
}

test "an option that's lost inside a set's dish is counted, since the printed advice changes" {
  tab = open_tab("/")
  open_entry(tab, ["Wok and curry section"])
  tab.click("Take out Pad kra pao")
  show_menu(tab)
  advice = printed(tab, "Hammock lunch", ".vegetarian")
  toggle(tab, ["Oyster sauce"])
  expect printed(tab, "Hammock lunch", ".vegetarian") != advice
  expect tab.texts(css(".summary")) == ["2 with fewer options See why"]
  tab.click("See why")
  expect ripple_headings(tab) == ["With fewer options 2"]
  expect ripple_rows(tab, "With fewer options")
    == [("Hammock lunch", "No Oyster sauce."), ("Sunset for two", "No Oyster sauce.")]
}

test "the picture and the lists agree on what's dearer and no longer vegetarian without tofu" {
  tab = open_tab("/")
  toggle(tab, ["Tofu"])
  tab.click("See why")
  for name in ["Protein", "Pad thai"] { expect caption(tab, name) == "up ฿20, no veggie" }
  expect caption(tab, "Sunset for two") == "up ฿40, no veggie"
  expect caption(tab, "Satay") == "no veggie" and caption(tab, "Starter") == "3 of 3 left"

  expect ripple_rows(tab, "Starting higher").has(("Pad thai", "฿110 → ฿130"))
  expect ripple_rows(tab, "No longer vegetarian")
    .has(("Pad thai", "Protein has no vegetarian option today."))
  expect ripple_rows(tab, "With fewer options").has(("Pad thai", "No Tofu."))
}

test "a swap's new allergens come first, above the menu and in the ripple" {
  tab = open_using("Oyster sauce", "Mushrooms")
  expect tab.texts(css(".summary :is(.print-again, .badge)")) == [
    "2 dishes may have new allergens from stand-ins. Print the menu again.",
    "2 no longer vegetarian",
    "4 with fewer options",
  ]

  tab.click("See why")
  expect ripple_headings(tab)
    == ["New allergens 1", "No longer vegetarian 2", "With fewer options 4"]
  swap = "Oyster sauce in place of Mushrooms brings shellfish, gluten and soy"
  expect ripple_rows(tab, "New allergens") == [(swap, "Sunset for two and Spring rolls")]
  expect ripple_rows(tab, "No longer vegetarian")
    .has(("Spring rolls", "Oyster sauce isn't vegetarian."))
}
