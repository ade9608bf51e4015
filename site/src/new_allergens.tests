// What the owner is told when a stand-in brings an allergen.
import json
import test_tabs { BrowserTab, css, role }
import ./book { Book, menu_id }
import ./driving {
  add, name_stand_in, open_entry, open_using, save_elsewhere, show_menu, tick, toggle,
}
import ./reading { dishes, ripple_headings, ripple_rows }

with test_tabs

const with_lime = "Sunset for two, Fisherman's supper, Som tam, Tom yum, Beach skewers, "
  + "Grilled squid and Lime sea bass"

// Reads the ripple's list, and goes back to the menu.
fn listed_swaps(tab: BrowserTab) -> List<(Text, Text)> {
  tab.click(role(:tab, "Ripple"))
  rows = ripple_rows(tab, "New allergens")
  if not rows.is_empty() {
    expect ripple_headings(tab)[0] == "New allergens {rows.size}"
    expect not tab.is_visible("The sea is calm")
  }

  show_menu(tab)
  rows
}

fn warning(tab: BrowserTab) -> List<Text> { tab.texts(css(".print-again")) }

fn warning_for(count: Int) -> List<Text> {
  if count == 0 { return [] }
  noun = if count == 1 { "dish" } else { "dishes" }
  ["{count} {noun} may have new allergens from stand-ins. Print the menu again."]
}

test "a swap that brings peanuts is listed, and counted above any menu, until the restock" {
  tab = open_using("Peanuts", "Lime")
  expect listed_swaps(tab) == [("Peanuts in place of Lime brings peanuts", with_lime)]
  expect warning(tab) == warning_for(7)
  expect not tab.has_text(css(".summary"), "everything is still on the menu")
  tab.click("Avoid peanuts")
  expect dishes(tab).size == 13 and warning(tab) == warning_for(7)

  toggle(tab, ["Squid"])
  expect listed_swaps(tab)[0].1 == with_lime.replace(", Grilled squid", "")
  expect warning(tab) == warning_for(6)

  tab.click("Restock all")
  expect listed_swaps(tab).is_empty() and warning(tab).is_empty()
}

test "the warning leads to the list, and isn't on paper" {
  tab = open_using("Peanuts", "Lime")
  for is_printing in [true, false] {
    tab.set_printing(is_printing)
    expect tab.is_visible(css(".print-again")) == not is_printing
  }

  tab.click("See why")
  expect tab.is_visible(css(".new-allergens"))
}

test "a swap brings only what its ingredient hasn't, even to a dish that has it already" {
  tab = open_using("Oyster sauce", "Shrimp paste")
  expect listed_swaps(tab) == [
    (
      "Oyster sauce in place of Shrimp paste brings gluten and soy",
      "Sunset for two and Green curry",
    ),
  ]
  expect warning(tab) == warning_for(2)

  name_stand_in(tab, "Shrimp paste", "Dried shrimp")
  expect listed_swaps(tab).is_empty() and warning(tab).is_empty()
  tab.click(role(:tab, "Ripple"))
  expect tab.is_visible("The sea is calm")
}

test "an unknown stand-in may bring anything" {
  tab = open_using("Tamarind", "Lime")
  expect listed_swaps(tab).is_empty() and warning(tab).is_empty()
  tick(tab, "Tamarind", "None of these")
  expect listed_swaps(tab) == [("Tamarind in place of Lime may bring any allergen", with_lime)]
  expect warning(tab) == warning_for(7)
}

test "a swap that no dish prints brings nothing" {
  tab = open_using("Peanuts", "Mango")
  expect warning(tab) == warning_for(2)
  toggle(tab, ["Sticky rice"])
  expect listed_swaps(tab).is_empty() and warning(tab).is_empty()
}

test "swaps come in the menu's order, and a dish counts once however often it's printed" {
  tab = open_using("Peanuts", "Banana")
  expect warning(tab) == warning_for(1)
  name_stand_in(tab, "Flour", "Egg")
  toggle(tab, ["Flour"])
  open_entry(tab, ["Drinks section"])
  add(tab, "Banana roti", "Banana roti dish")
  expect listed_swaps(tab) == [
    ("Egg in place of Flour brings egg", "Sunset for two, Spring rolls and Banana roti"),
    ("Peanuts in place of Banana brings peanuts", "Banana roti"),
  ]
  expect warning(tab) == warning_for(3)
}

test "the list follows the menu's order when another tab changes that" {
  tab = open_using("Oyster sauce", "Shrimp paste")
  tab.click("See why")
  var book = json.decode<Book>(tab.stored(:local, "book") else panic("it has been saved"))
  book.entry(menu_id).lines.reverse()
  save_elsewhere(tab, book)
  expect ripple_rows(tab, "New allergens").map(row => row.1) == ["Green curry and Sunset for two"]
}
