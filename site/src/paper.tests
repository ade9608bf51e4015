import test_tabs { css, open_tab, wait }
import ./reading { dishes, printed, toggle }

with test_tabs

test "a price says from only if it can go up, and counts the picks that are required" {
  tab = open_tab("/")
  expect dishes(tab).size == 20
  expect printed(tab, "Grilled squid", ".price") == ["฿220"]
  expect printed(tab, "Pad thai", ".price") == ["from ฿110"]
  expect printed(tab, "Pad thai", ".base").is_empty()
  expect printed(tab, "Beach skewers", ".price") == ["from ฿{60 + 30 + 35}"]
  expect printed(tab, "Beach skewers", ".base") == ["฿60 plus your picks"]
}

test "a set shows what it comes with, and the choices inside that" {
  tab = open_tab("/")
  expect printed(tab, "Fisherman's supper", ".included") == ["With Tom yum"]
  expect printed(tab, "Fisherman's supper", ".choice") == [
    "Tom yum, In the pot pick 1 Squid · Mushrooms +10 · Prawns +40",
    "From the boat pick 2 Grilled squid · Tamarind prawns +40 · Lime sea bass +120",
    "Rice pick 1 Jasmine rice · Sticky rice · Coconut rice +15",
  ]
}

test "a vegetarian version names its choices, and a hidden shrimp rules one out" {
  tab = open_tab("/")
  expect printed(tab, "Spring rolls", ".vegetarian") == ["Vegetarian"]
  expect printed(tab, "Green curry", ".vegetarian")
    == ["Vegetarian from ฿140. Protein: Tofu. Curry paste: Jay paste."]
  expect printed(tab, "Pad thai", ".vegetarian")
    == ["Vegetarian from ฿110. Protein: Tofu. Seasoning: Soy sauce. Toppings: Peanuts or none."]

  // It has a mushroom option, but its broth has chilli jam, which has dried shrimp.
  expect printed(tab, "Tom yum", ".vegetarian").is_empty()
}

test "the vegetarian menu has only vegetarian dishes, options and prices" {
  tab = open_tab("/")
  tab.click("Vegetarian menu")
  expect dishes(tab).size == 15 and not dishes(tab).has("Tom yum")
  expect printed(tab, "Beach skewers", ".price") == ["฿{60 + 35 + 45}"]
  expect printed(tab, "Beach skewers", ".choice")
    == ["Skewers pick 2 Sweetcorn +35 · Mushrooms +45", "Dip pick 1 Peanut sauce"]
  expect printed(tab, "Sunset for two", ".choice")[0]
    == "Starter pick 1 Satay (On the stick: Tofu) · Spring rolls"
}

test "the vegetarian menu loses the dishes whose vegetarian version has run out" {
  tab = open_tab("/")
  toggle(tab, ["Soy sauce"])
  expect dishes(tab).size == 20
  tab.click("Vegetarian menu")
  expect dishes(tab) == [
    "Spring rolls", "Satay", "Beach skewers", "Mango sticky rice", "Coconut ice cream",
    "Banana roti", "Young coconut", "Thai iced tea", "Fruit shake",
  ]
}

test "the vegetarian menu's advice for an option leaves out what has run out" {
  tab = open_tab("/")
  tab.click("Vegetarian menu")
  toggle(tab, ["Peanuts"])
  expect printed(tab, "Hammock lunch", ".choice")[0]
    == "Main pick 1 Pad thai (Protein: Tofu; Seasoning: Soy sauce; Toppings: none) · "
      + "Pad kra pao (Protein: Tofu; Wok sauce: Soy sauce)"
}

test "the advice for pick two says so while there are more than two to pick from" {
  tab = open_tab("/")
  start = "Starter: Satay (On the stick: Tofu) or Spring rolls."
  curry = "Green curry (Protein: Tofu; Curry paste: Jay paste)"
  noodles = "Pad thai (Protein: Tofu; Seasoning: Soy sauce; Toppings: Peanuts or none)"
  basil = "Pad kra pao (Protein: Tofu; Wok sauce: Soy sauce)"
  expect printed(tab, "Sunset for two", ".vegetarian")
    == ["Vegetarian from ฿430. {start} Mains: pick 2 of {curry}, {noodles} and {basil}."]
  toggle(tab, ["Jay paste"])
  expect printed(tab, "Sunset for two", ".vegetarian")
    == ["Vegetarian from ฿440. {start} Mains: {noodles} and {basil}."]
}

test "the date moves on overnight" {
  tab = open_tab("/")
  before = tab.texts(css(".date"))
  wait(24h)
  expect tab.texts(css(".date")) != before
}
