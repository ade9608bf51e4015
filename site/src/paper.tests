import test_tabs { css, open_tab, wait }
import ./driving { open_entry, open_with_older_sample, show_menu, toggle }
import ./reading { dishes, printed }

with test_tabs

test "a price says from only if it can go up, and counts the picks that are required" {
  tab = open_tab("/")
  expect dishes(tab).size == 20
  expect printed(tab, "Grilled squid", ".price") == ["฿220"]
  expect printed(tab, "Pad thai", ".price") == ["from ฿110"]
  expect printed(tab, "Pad thai", ".base").is_empty()
  expect printed(tab, "Beach skewers", ".price") == ["from ฿{60 + 30 + 35}"]
  expect printed(tab, "Beach skewers", ".base") == ["฿60 plus your picks"]
}

test "a set shows what it comes with, and the choices inside that" {
  tab = open_tab("/")
  expect printed(tab, "Fisherman's supper", ".included") == ["With Tom yum"]
  expect printed(tab, "Fisherman's supper", ".choice") == [
    "Tom yum, In the pot pick 1 Squid · Mushrooms +10 · Prawns +40",
    "From the boat pick 2 Grilled squid · Tamarind prawns +40 · Lime sea bass +120",
    "Rice pick 1 Jasmine rice · Sticky rice · Coconut rice +15",
  ]
}

test "an extra inside a set's dish is printed once, under that dish" {
  tab = open_tab("/")
  toggle(tab, ["Tofu"])
  expect printed(tab, "Hammock lunch", ":is(.price, .base)")
    == ["from ฿180", "฿160 plus your picks"]
  expect printed(tab, "Hammock lunch", ".choice")[0] == "Main pick 1 Pad thai · Pad kra pao"
  expect printed(tab, "Pad thai", ".option")[0] == "Chicken +20 ·"
  expect printed(tab, "Sunset for two", ".price") == ["from ฿460"]
  expect printed(tab, "Sunset for two", ".choice")[1]
    == "Mains pick 2 Green curry · Pad thai · Pad kra pao +20"

  tab.click("Restock all")
  tab.click("Vegetarian menu")
  expect printed(tab, "Sunset for two", ":is(.price, .base)")
    == ["from ฿430", "฿420 plus your picks"]
  charged = printed(tab, "Sunset for two", ".option:has(.extra)")
  expect charged.size == 2 and not charged.any(option => option.starts_with("Green curry"))
  expect printed(tab, "Green curry", ".choice")[1] == "Curry paste pick 1 Jay paste +10"
}

test "a set says that its dishes' picks are extra for just as long as one of those costs more" {
  tab = open_tab("/")
  noted = css(".dish:has(.extras-note) h3")
  expect tab.texts(noted) == ["Hammock lunch", "Sunset for two", "Fisherman's supper"]
  expect printed(tab, "Hammock lunch", ".extras-note")
    == ["Picks that cost more in a dish are extra in this set too."]

  // The iced tea still costs more, but that's one of the lunch's own picks.
  tab.click("Vegetarian menu")
  toggle(tab, ["Egg", "Coconut rice"])
  expect dishes(tab).has("Hammock lunch") and tab.texts(noted) == ["Sunset for two"]
}

test "a dish that's sold only in sets has its choices printed there" {
  tab = open_tab("/")
  open_entry(tab, ["Wok and curry section"])
  tab.click("Take out Pad kra pao")
  show_menu(tab)
  expect printed(tab, "Hammock lunch", ":is(.price, .base, .choice)") == [
    "from ฿160",
    "Main pick 1 Pad thai · Pad kra pao",
    "Pad kra pao, Protein pick 1 Tofu · Chicken +20 · Pork +20 · Squid +40 · Prawns +60",
    "Pad kra pao, Wok sauce pick 1 Oyster sauce · Soy sauce",
    "Pad kra pao, Rice pick 1 Jasmine rice · Sticky rice · Coconut rice +15",
    "Pad kra pao, On top optional Egg +15",
    "Drink pick 1 Young coconut · Thai iced tea +10",
  ]

  tab.click("Hammock lunch")
  tab.click("Main: Pad kra pao")
  for pick in ["Protein: Prawns", "Rice: Coconut rice", "On top: Egg"] {
    tab.click("Pad kra pao, {pick}")
  }

  tab.click("Drink: Thai iced tea")
  expect tab.is_checked("Pad kra pao, Wok sauce: Oyster sauce")
  expect tab.texts(css(".total")) == ["Total ฿{160 + 60 + 15 + 15 + 10}"]
}

test "a vegetarian version names its choices, and a hidden shrimp rules one out" {
  tab = open_tab("/")
  expect printed(tab, "Spring rolls", ".vegetarian") == ["Vegetarian"]
  expect printed(tab, "Green curry", ".vegetarian")
    == ["Vegetarian from ฿140. Protein: Tofu. Curry paste: Jay paste."]
  expect printed(tab, "Pad thai", ".vegetarian")
    == ["Vegetarian from ฿110. Protein: Tofu. Seasoning: Soy sauce. Toppings: Peanuts or none."]

  // It has a mushroom option, but its broth has chilli jam, which has dried shrimp.
  expect printed(tab, "Tom yum", ".vegetarian").is_empty()
}

test "the vegetarian menu has only vegetarian dishes, options and prices" {
  tab = open_tab("/")
  tab.click("Vegetarian menu")
  expect dishes(tab).size == 15 and not dishes(tab).has("Tom yum")
  expect printed(tab, "Beach skewers", ".price") == ["฿{60 + 35 + 45}"]
  expect printed(tab, "Beach skewers", ".choice")
    == ["Skewers pick 2 Sweetcorn +35 · Mushrooms +45", "Dip pick 1 Peanut sauce"]
  expect printed(tab, "Sunset for two", ":is(.choice, .advice)")[..2]
    == ["Starter pick 1 Satay · Spring rolls", "Satay — On the stick: Tofu."]
}

test "the vegetarian menu loses the dishes whose vegetarian version has run out" {
  tab = open_tab("/")
  toggle(tab, ["Soy sauce"])
  expect dishes(tab).size == 20
  tab.click("Vegetarian menu")
  expect dishes(tab) == [
    "Spring rolls", "Satay", "Beach skewers", "Mango sticky rice", "Coconut ice cream",
    "Banana roti", "Young coconut", "Thai iced tea", "Fruit shake",
  ]
}

test "the vegetarian menu's advice for an option leaves out what has run out" {
  tab = open_tab("/")
  tab.click("Vegetarian menu")
  toggle(tab, ["Peanuts"])
  expect printed(tab, "Hammock lunch", ":is(.choice, .advice)")[..3] == [
    "Main pick 1 Pad thai · Pad kra pao",
    "Pad thai — Protein: Tofu. Seasoning: Soy sauce. Toppings: none.",
    "Pad kra pao — Protein: Tofu. Wok sauce: Soy sauce.",
  ]
}

test "a set's advice has a line for each choice and dish, and says pick two while there are more" {
  tab = open_tab("/")
  (starter, satay) = ("Starter: Satay or Spring rolls.", "Satay — On the stick: Tofu.")
  curry = "Green curry — Protein: Tofu. Curry paste: Jay paste."
  noodles = "Pad thai — Protein: Tofu. Seasoning: Soy sauce. Toppings: Peanuts or none."
  basil = "Pad kra pao — Protein: Tofu. Wok sauce: Soy sauce."
  expect printed(tab, "Sunset for two", ".vegetarian :is(b, .tip)") == [
    "Vegetarian from ฿430.",
    starter,
    satay,
    "Mains: pick 2 of Green curry, Pad thai and Pad kra pao.",
    curry,
    noodles,
    basil,
  ]
  expect printed(tab, "Sunset for two", ".indented") == [satay, curry, noodles, basil]
  toggle(tab, ["Jay paste"])
  expect printed(tab, "Sunset for two", ".vegetarian :is(b, .tip)")
    == ["Vegetarian from ฿440.", starter, satay, "Mains: Pad thai and Pad kra pao.", noodles, basil]

  on_paper = printed(tab, "Sunset for two", ".tip")
  open_entry(tab, ["Set meals section", "Sunset for two ฿420"])
  expect tab.texts(css(".today .tip")) == on_paper
}

test "the date moves on overnight" {
  tab = open_tab("/")
  before = tab.texts(css(".date"))
  wait(24h)
  expect tab.texts(css(".date")) != before
}

test "a dish says what all its orders on that menu contain, and what depends on the picks" {
  tab = open_tab("/")
  expect printed(tab, "Tom yum", ".allergens") == ["Contains shellfish"]
  expect printed(tab, "Pad kra pao", ".allergens")
    == ["Contains gluten and soy", "Depending on your picks: shellfish and egg"]
  expect printed(tab, "Mango sticky rice", ".allergens").is_empty()
  expect printed(tab, "Beach skewers", ".allergens")
    == ["Depending on your picks: peanuts, shellfish and fish"]

  tab.click("Vegetarian menu")
  expect printed(tab, "Beach skewers", ".allergens") == ["Contains peanuts"]
  tab.click("Vegetarian menu")
  toggle(tab, ["Lime"])
  expect printed(tab, "Beach skewers", ".allergens")
    == ["Contains peanuts", "Depending on your picks: shellfish"]
}

test "the footer lists the nine allergens, and warns of traces" {
  expect open_tab("/").texts(css(".paper footer p"))[1]
    == "The allergens that we label are peanuts, tree nuts, shellfish, fish, egg, dairy, gluten, "
      + "soy and sesame. Traces of any of them are possible in every dish."
}

test "an older book keeps its prices and vegetarian labels, and says to ask about each dish" {
  (older, sample) = (open_with_older_sample(), open_tab("/", browser: "other"))
  unchanged = css(".dish :is(h3, .price, .vegetarian)")
  expect dishes(older).size == 20 and older.texts(unchanged) == sample.texts(unchanged)
  for dish in dishes(older) {
    expect printed(older, dish, ".allergens") == ["Ask us about allergens"]
  }
}
