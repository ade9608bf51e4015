// The menu for a guest who has needs.
import test_tabs { BrowserTab, css, open_tab, role, wait }
import ./driving { open_with_older_sample, show_menu, tick, toggle }
import ./reading { dishes, printed }

with test_tabs

fn title(tab: BrowserTab) -> Text { tab.texts(css(".date"))[0].cut_text(" for ").0 }

test "without shellfish, the menu has just the dishes and options that can do without it" {
  tab = open_tab("/")
  whole = dishes(tab)
  tab.click("Avoid shellfish")
  expect title(tab) == "Menu without shellfish" and dishes(tab).size == 16
  expect whole.filter(dish => not dishes(tab).has(dish))
    == ["Fisherman's supper", "Tom yum", "Grilled squid", "Tamarind prawns"]
  expect printed(tab, "Green curry", ":is(.price, .base, .choice, .allergens, .vegetarian)") == [
    "from ฿140",
    "฿130 plus your picks",
    "Protein pick 1 Tofu · Chicken +20 · Pork +20",
    "Curry paste pick 1 Jay paste +10",
    "Rice pick 1 Jasmine rice · Sticky rice · Coconut rice +15",
    "Contains gluten and soy",
    "Vegetarian from ฿140. Protein: Tofu.",
  ]
  expect printed(tab, "Beach skewers", ".price") == ["from ฿140"]
  expect printed(tab, "Sunset for two", ".price") == ["from ฿430"]

  expect tab.is_disabled("Undo")
  tab.reload()
  expect title(tab) == "Menu" and dishes(tab) == whole
}

test "a dish that can do without fish, and without soy, may not do without both" {
  tab = open_tab("/")
  tab.click("Avoid fish")
  expect printed(tab, "Som tam", ".price") == ["from ฿90"]
  tab.click("Clear needs")
  tab.click("Avoid soy")
  expect printed(tab, "Som tam", ":is(.price, .vegetarian)") == ["from ฿90"]
  expect printed(tab, "Pad thai", ".price") == ["from ฿130"]

  tab.click("Avoid fish")
  expect title(tab) == "Menu without fish or soy" and dishes(tab).size == 11
  for dish in ["Som tam", "Pad thai", "Hammock lunch", "Sunset for two", "Fisherman's supper"] {
    expect not dishes(tab).has(dish)
  }

  expect printed(tab, "Satay", ".choice") == ["On the stick pick 1 Chicken"]
  expect printed(tab, "Green curry", ".price") == ["from ฿150"]
}

test "a dish is plainly vegetarian if all its orders that suit are" {
  tab = open_tab("/")
  for allergen in ["fish", "shellfish"] { tab.click("Avoid {allergen}") }
  expect printed(tab, "Som tam", ".vegetarian") == ["Vegetarian"]
}

test "the vegan menu is laid out like the vegetarian one, with no egg or dairy" {
  tab = open_tab("/")
  tab.click("Vegetarian menu")
  vegetarian = dishes(tab)
  if each(false, true) { tab.click("Vegetarian menu") }
  tab.click("Vegan menu")
  vegan = dishes(tab)
  expect title(tab) == "Vegan menu" and vegan.size == 12
  expect vegetarian.filter(dish => not vegan.has(dish))
    == ["Pad thai", "Banana roti", "Thai iced tea"]
  expect tab.count(css(".vegetarian")) == 0
  expect printed(tab, "Pad kra pao", ".choice b") == ["Protein", "Wok sauce", "Rice"]
  expect printed(tab, "Hammock lunch", ":is(.price, .choice, .advice)") == [
    "from ฿160",
    "Main pick 1 Pad kra pao",
    "Pad kra pao — Protein: Tofu. Wok sauce: Soy sauce. On top: none.",
    "Drink pick 1 Young coconut",
  ]
  expect printed(tab, "Sunset for two", ".price") == ["from ฿450"]

  tab.click("Avoid peanuts")
  expect title(tab) == "Vegan menu without peanuts"
  expect vegan.filter(dish => not dishes(tab).has(dish)) == ["Satay", "Beach skewers"]
  expect printed(tab, "Sunset for two", ".choice")[0] == "Starter pick 1 Spring rolls"
}

test "the line for a set's dish warns of a choice whose options are all off her menu" {
  tab = open_tab("/")
  for need in ["Vegetarian menu", "Avoid peanuts", "Avoid shellfish"] { tab.click(need) }
  expect printed(tab, "Hammock lunch", ".advice")[0]
    == "Pad thai — Protein: Tofu. Seasoning: Soy sauce. Toppings: none."
}

test "a tick counts for the diets, whatever the ingredient's shelf" {
  tab = open_tab("/")
  tick(tab, "Rice noodles", "egg")
  expect printed(tab, "Spring rolls", ".vegetarian") == ["Vegetarian"]
  tab.click("Vegan menu")
  expect not dishes(tab).has("Spring rolls")
  expect printed(tab, "Sunset for two", ".allergens") == ["Contains peanuts, gluten and soy"]

  tick(tab, "Soy sauce", "fish")
  tab.click("Clear needs")
  tab.click("Vegetarian menu")
  expect dishes(tab).size == 9 and not tab.texts(css(".paper h2")).has("Set meals")
  tab.click("Undo")
  expect dishes(tab).size == 15
}

test "in an older book the diets work, and nothing is free of peanuts until it's ticked" {
  tab = open_with_older_sample()
  tab.click("Vegetarian menu")
  expect dishes(tab).size == 15
  tab.click("Vegan menu")
  expect dishes(tab).size == 12
  tab.click("Clear needs")
  tab.click("Avoid peanuts")
  expect dishes(tab).is_empty()
  tick(tab, "Coconut", "None of these")
  expect dishes(tab) == ["Coconut ice cream", "Young coconut"]
}

test "needs touch nothing else, and one button clears them" {
  (tab, other) = (open_tab("/"), open_tab("/"))
  toggle(tab, ["Squid"])
  tab.click(role(:tab, "Ripple"))
  ripple = tab.screen()
  show_menu(tab)
  beside = css(".jar, .summary")
  (before, saved) = (tab.texts(beside), tab.stored(:local, "book"))

  for need in ["Vegetarian menu", "Vegan menu", "Avoid soy"] { tab.click(need) }
  wait(1s)
  expect tab.texts(beside) == before and tab.stored(:local, "book") == saved
  expect title(other) == "Menu" and dishes(other).size == 19
  tab.click(role(:tab, "Ripple"))
  expect tab.screen() == ripple
  show_menu(tab)
  expect title(tab) == "Vegan menu without soy"

  tab.click("Clear needs")
  expect title(tab) == "Menu" and dishes(tab) == dishes(other) and tab.is_disabled("Clear needs")
}

test "on paper the heading gives the needs, and their switches are gone" {
  tab = open_tab("/")
  tab.click("Avoid sesame")
  tab.set_printing(true)
  expect title(tab) == "Menu without sesame" and not tab.is_visible(css(".needs"))
}

test "on a phone the needs take one row until they're opened" {
  tab = open_tab("/")
  tab.resize(360, 740)
  expect not tab.is_visible("Vegan menu")
  tab.click("Needs: none")
  for need in ["Vegan menu", "Avoid peanuts", "Avoid tree nuts", "Avoid shellfish", "Avoid egg"] {
    tab.click(need)
  }

  expect not tab.overflows_horizontally(css("html"))
  tab.click("Needs: vegan, no peanuts, no tree nuts, no shellfish, no egg")
  expect tab.bounding_box(css(".needs")).height < 48 and not tab.overflows_horizontally(css("html"))
  tab.click("Clear needs")
  expect dishes(tab).size == 20
}
