import test_tabs { css, open_tab }
import ./driving { open_entry, show_menu, toggle }
import ./reading { printed, ripple_headings, ripple_rows }

with test_tabs

test "the summary counts what coconut does, and the next screen says why" {
  tab = open_tab("/")
  expect tab.is_visible("Tap an ingredient to mark it sold out. Tap a dish to price an order.")
  toggle(tab, ["Coconut"])
  expect tab.texts(css(".summary .badge"))
    == ["6 off the menu", "1 starting higher", "1 no longer vegetarian", "4 with fewer options"]

  tab.click("See why")
  expect ripple_rows(tab, "Off the menu")[..3] == [
    ("Sunset for two", "Dessert has no option today."),
    ("Satay", "We're out of Coconut (in Coconut milk, in Peanut sauce)."),
    ("Green curry", "We're out of Coconut (in Coconut milk)."),
  ]
  expect ripple_rows(tab, "Starting higher") == [("Hammock lunch", "฿160 → ฿170")]
  expect ripple_rows(tab, "No longer vegetarian")
    == [("Beach skewers", "Dip has no vegetarian option today.")]
  expect ripple_rows(tab, "With fewer options") == [
    ("Hammock lunch", "No Coconut rice or Young coconut."),
    ("Fisherman's supper", "No Coconut rice."),
    ("Beach skewers", "No Peanut sauce."),
    ("Pad kra pao", "No Coconut rice."),
  ]
}

test "a set goes when pick two has one option left" {
  tab = open_tab("/")
  tab.click("Ripple")
  expect tab.is_visible("The sea is calm")
  toggle(tab, ["Squid", "Prawns"])
  expect ripple_rows(tab, "Off the menu") == [
    ("Fisherman's supper", "From the boat needs 2 options, and has only Lime sea bass."),
    ("Grilled squid", "We're out of Squid."),
    ("Tamarind prawns", "We're out of Prawns."),
  ]
}

test "a rise in just the vegetarian price is reported" {
  tab = open_tab("/")
  tab.click("Ripple")
  toggle(tab, ["Green curry", "Jay paste"])
  expect ripple_rows(tab, "Starting higher") == [("Sunset for two", "฿420 → ฿440")]
  toggle(tab, ["Green curry"])
  expect ripple_rows(tab, "Starting higher") == [("Sunset for two", "Vegetarian ฿430 → ฿440")]
}

test "an option that's lost inside a set's dish is counted, since the printed advice changes" {
  tab = open_tab("/")
  open_entry(tab, ["Wok and curry section"])
  tab.click("Take out Pad kra pao")
  show_menu(tab)
  advice = printed(tab, "Hammock lunch", ".vegetarian")
  toggle(tab, ["Oyster sauce"])
  expect printed(tab, "Hammock lunch", ".vegetarian") != advice
  expect tab.texts(css(".summary")) == ["2 with fewer options See why"]
  tab.click("See why")
  expect ripple_headings(tab) == ["With fewer options 2"]
  expect ripple_rows(tab, "With fewer options")
    == [("Hammock lunch", "No Oyster sauce."), ("Sunset for two", "No Oyster sauce.")]
}
