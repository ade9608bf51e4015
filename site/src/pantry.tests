import test_tabs { css, open_tab, wait }
import ./driving { toggle }
import ./reading { dishes, printed }

with test_tabs

test "no squid hides one dish, drops an option from others and raises their prices" {
  tab = open_tab("/")
  before = dishes(tab)
  toggle(tab, ["Squid"])
  expect dishes(tab) == before.filter(dish => dish != "Grilled squid")
  expect printed(tab, "Tom yum", ".choice") == ["In the pot pick 1 Mushrooms +10 · Prawns +40"]
  expect printed(tab, "Tom yum", ".price") == ["from ฿150"]
  expect printed(tab, "Fisherman's supper", ".price") == ["from ฿{560 + 10 + 40 + 120}"]
  expect printed(tab, "Pad thai", ".price") == ["from ฿110"]

  toggle(tab, ["Squid"])
  expect dishes(tab) == before and printed(tab, "Tom yum", ".price") == ["from ฿140"]
}

test "no coconut goes up through two sauces, and takes a set that has no dessert left" {
  tab = open_tab("/")
  before = dishes(tab)
  toggle(tab, ["Coconut"])
  expect before.filter(dish => not dishes(tab).has(dish)) == [
    "Sunset for two", "Satay", "Green curry", "Mango sticky rice", "Coconut ice cream",
    "Young coconut",
  ]
  expect printed(tab, "Hammock lunch", ".price") == ["from ฿170"]
  expect printed(tab, "Beach skewers", ".vegetarian").is_empty()
  expect tab.texts(css(".jar.blocked .name"))[..3]
    == ["Coconut milk", "Coconut rice", "Peanut sauce"]
}

test "an empty optional choice and an empty section aren't printed" {
  tab = open_tab("/")
  expect printed(tab, "Pad kra pao", ".choice b").has("On top")
  toggle(tab, ["Egg", "Coconut"])
  expect printed(tab, "Pad kra pao", ".choice b") == ["Protein", "Wok sauce", "Rice"]
  expect tab.texts(css(".paper h2"))
    == ["Set meals", "Small plates", "From the grill", "Wok and curry", "Drinks"]
}

test "a whole dish can run out, which takes it out of the sets too" {
  tab = open_tab("/")
  toggle(tab, ["Tom yum"])
  expect not dishes(tab).has("Tom yum") and not dishes(tab).has("Fisherman's supper")
  expect printed(tab, "Sunset for two", ".choice")[0] == "Starter pick 1 Satay · Spring rolls"
}

test "what's sold out lasts over a reload, until it's restocked" {
  tab = open_tab("/")
  expect tab.is_disabled("Restock all")
  toggle(tab, ["Squid", "Mango"])
  tab.reload()
  expect tab.texts(css(".jar[aria-pressed=true] .name")) == ["Squid", "Mango"]
  tab.click("Restock all")
  expect dishes(tab).size == 20
}

test "two tabs mark things without losing each other's marks" {
  (kitchen, counter) = (open_tab("/"), open_tab("/"))
  toggle(kitchen, ["Squid"])
  toggle(counter, ["Mango"])
  toggle(kitchen, ["Pork"])
  wait(1s)
  for tab in [kitchen, counter] {
    expect tab.texts(css(".jar.sold_out .name")) == ["Squid", "Pork", "Mango"]
  }
}

test "the search narrows the shelves" {
  tab = open_tab("/")
  tab.type("Search the pantry", "SHRIMP ")
  expect tab.texts(css(".jar .name")) == ["Shrimp paste", "Dried shrimp"]
  tab.type("Search the pantry", "durian")
  expect tab.is_visible("Nothing here is called that.")
}

test "on a phone the pantry opens to its full height, and folds away" {
  tab = open_tab("/")
  tab.resize(390, 800)
  (box, last_shelf) = (css(".shelves"), css(".shelves section:last-child"))
  expect tab.bounding_box(box).height < 200
  tab.click("Full height")
  (whole, last) = (tab.bounding_box(box), tab.bounding_box(last_shelf))
  expect last.y + last.height <= whole.y + whole.height

  tab.click("Fold away")
  expect not tab.is_visible(box) and tab.is_visible("Restock all")

  // A wide screen has no buttons to unfold it with.
  tab.resize(1200, 800)
  expect tab.is_visible(box) and not tab.is_visible("Fold away")
}

test "a saved book that's damaged is reported" {
  tab = open_tab("/")
  tab.store(:local, "book", `{"entries":[]}`)
  tab.reload()
  expect tab.is_visible(
    "The saved recipe book couldn't be read, so the sample café took its place."
  )
}

test "a vegetarian is never pointed to an option that has run out" {
  tab = open_tab("/")
  toggle(tab, ["Peanuts"])
  expect printed(tab, "Som tam", ".vegetarian")
    == ["Vegetarian from ฿90. Seasoning: Soy sauce. Toppings: none."]
  toggle(tab, ["Soy sauce"])
  expect printed(tab, "Som tam", ".price") == ["from ฿90"]
  expect printed(tab, "Som tam", ".vegetarian").is_empty()
}
