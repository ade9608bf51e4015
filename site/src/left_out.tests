import test_tabs { BrowserTab, css, open_tab }
import ./reading { add, open_entry, open_with_older_sample, show_menu, toggle }

with test_tabs

fn listed(tab: BrowserTab) -> List<Text> { tab.texts(css(".left-out :is(dt, dd)")) }

test "the dishes that can't suit are listed under the menu with their reasons, on screen only" {
  tab = open_tab("/")
  expect not tab.is_visible(css(".left-out"))
  tab.click("Avoid shellfish")
  expect listed(tab) == [
    "Fisherman's supper",
    "Dried shrimp has shellfish (in Chilli jam, in Tom yum broth, in Tom yum). "
      + "From the boat needs 2 suitable options, and has only Lime sea bass. "
      + "Squid has shellfish (in Grilled squid). Prawns has shellfish (in Tamarind prawns).",
    "Tom yum",
    "Dried shrimp has shellfish (in Chilli jam, in Tom yum broth).",
    "Grilled squid",
    "Squid has shellfish.",
    "Tamarind prawns",
    "Prawns has shellfish.",
  ]
  expect tab.is_visible(css(".left-out"))
  tab.set_printing(true)
  expect not tab.is_visible(css(".left-out"))
}

test "places that aren't each inside the next are a plain list" {
  tab = open_tab("/")
  tab.click("Avoid fish")
  expect listed(tab)[..2] == [
    "Fisherman's supper",
    "From the boat has no suitable option today. "
      + "Fish sauce has fish (in Nam jim, Grilled squid, Tamarind prawns and Lime sea bass). "
      + "Sea bass has fish (in Lime sea bass).",
  ]
}

test "a choice that two needs leave empty says what's wrong with each option" {
  tab = open_tab("/")
  for allergen in ["fish", "soy"] { tab.click("Avoid {allergen}") }
  rows = listed(tab).chunks(2)
  expect rows.first_where(row => row[0] == "Pad thai")?.last()
    == "Seasoning has no suitable option today (in Pad thai sauce). "
      + "Fish sauce has fish (in Pad thai sauce). Soy sauce has soy (in Pad thai sauce)."
}

test "a dish that's off for everyone isn't listed, and one in two sections is listed once" {
  tab = open_tab("/")
  open_entry(tab, ["Drinks section"])
  add(tab, "Tom yum", "Tom yum dish")
  show_menu(tab)
  toggle(tab, ["Squid", "Sea bass"])
  tab.click("Vegetarian menu")
  expect tab.texts(css(".left-out dt")) == ["Tom yum", "Tamarind prawns"]
}

test "in an older book, each reason says that allergens are unknown" {
  tab = open_with_older_sample()
  tab.click("Avoid peanuts")
  reasons = tab.texts(css(".left-out dd"))
  expect reasons.size == 20 and reasons.all(it => it.contains("Allergens are unknown for"))
}
