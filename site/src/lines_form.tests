import test_tabs { css, open_tab, wait }
import ./driving { add, enter, open_entry, show_menu, toggle }
import ./reading { dishes, printed }

with test_tabs

test "a new dish is nested from scratch, and is vegetarian only once all of it is checked" {
  tab = open_tab("/")
  open_entry(tab, ["Wok and curry section"])
  add(tab, "Morning glory", "New dish “Morning glory”")
  expect tab.value("Add") == "" and tab.texts(css(".line .badge")) == ["draft"]
  enter(tab, "Price of Morning glory", "85")
  tab.click("Open Morning glory")
  add(tab, "Water spinach", "New ingredient “Water spinach”")
  add(tab, "wok", "Wok sauce choice: Oyster sauce, Soy sauce")
  tab.click("Ready")
  show_menu(tab)
  expect printed(tab, "Morning glory", ".price") == ["฿85"]
  expect printed(tab, "Morning glory", ".vegetarian").is_empty()

  open_entry(tab, [])
  tab.click("Open Water spinach")
  tab.type("What is it?", "plant")
  show_menu(tab)
  expect printed(tab, "Morning glory", ".vegetarian")
    == ["Vegetarian from ฿85. Wok sauce: Soy sauce."]
  toggle(tab, ["Water spinach"])
  expect not dishes(tab).has("Morning glory")
}

test "a dish that lists its heat and no food isn't called vegetarian" {
  tab = open_tab("/")
  open_entry(tab, ["Wok and curry section"])
  add(tab, "Pork larb", "New dish “Pork larb”")
  tab.click("Open Pork larb")
  add(tab, "Heat", "Heat choice: Mild, Medium, Thai hot")
  tab.click("Ready")
  show_menu(tab)
  expect printed(tab, "Pork larb", ":is(.choice, .vegetarian)")
    == ["Heat pick 1 Mild · Medium · Thai hot"]
  tab.click("Vegetarian menu")
  expect dishes(tab).size == 15 and not dishes(tab).has("Pork larb")
}

test "a new choice keeps its dish off the menu until it has an option" {
  tab = open_tab("/")
  open_entry(tab, ["Sweets section", "Banana roti ฿60"])
  add(tab, "Drizzle", "New choice “Drizzle”")
  expect tab.texts(css(".today p")) == ["Not available today. Drizzle has no option today."]
  expect tab.texts(css(".line .badge")) == ["empty"]
  tab.click("Open Drizzle")
  tab.type("Add", "mango")
  tab.press("enter")
  enter(tab, "Price of Mango", "20")
  show_menu(tab)
  expect printed(tab, "Banana roti", ".price") == ["฿80"]
}

test "an option that's typed in twice is listed once, and goes when it sells out" {
  tab = open_tab("/")
  open_entry(tab, ["Wok and curry section", "Pad thai ฿110", "Protein pick 1"])
  tab.type("Add", "Tofu")
  tab.press("enter")
  expect tab.count(css(".line")) == 5
  expect tab.is_visible("Protein already has Tofu.")
  show_menu(tab)
  toggle(tab, ["Tofu"])
  expect printed(tab, "Pad thai", ".price") == ["from ฿130"]
}

test "a price that isn't a whole number of baht isn't saved" {
  tab = open_tab("/")
  open_entry(tab, ["Sweets section"])
  for mistake in ["-5", "12.5", "cheap", "", "1000000"] {
    enter(tab, "Price of Banana roti", mistake)
  }

  show_menu(tab)
  expect printed(tab, "Banana roti", ".price") == ["฿60"]
}

test "a price may have a comma or Thai digits, but not the sign for baht" {
  (typed, price) = each(("1,200", "฿1,200"), ("๑๒๐", "฿120"), ("฿120", "฿110"))
  tab = open_tab("/")
  open_entry(tab, ["Small plates section", "Satay ฿110"])
  enter(tab, "Price in Small plates", typed)
  expect tab.is_visible("Price in Small plates: This isn't valid.") == (typed == "฿120")
  show_menu(tab)
  expect printed(tab, "Satay", ".price") == [price]
}

test "a dish can't be one of its own options" {
  tab = open_tab("/")
  open_entry(tab, ["Wok and curry section", "Pad thai ฿110", "Protein pick 1"])
  add(tab, "Pad thai", "Pad thai dish")
  expect tab.has_text(css(".toast"), "would end up inside itself.")
  expect tab.count(css(".line")) == 5
  expect tab.value("Add") == "Pad thai"
}

test "a dish that's taken out is kept until it's deleted" {
  tab = open_tab("/")
  open_entry(tab, ["Sweets section"])
  tab.click("Take out Banana roti")
  open_entry(tab, ["Not in use 1", "Banana roti dish"])
  tab.click("Delete for good")
  expect tab.texts(css(".crumbs")) == ["Sabai Sabai"]
  show_menu(tab)
  expect dishes(tab).size == 19 and not dishes(tab).has("Banana roti")
}

test "dragging a dish changes its place on the menu" {
  tab = open_tab("/")
  open_entry(tab, ["Set meals section"])
  tab.drag(css(".lines li:first-child > button"), css(".lines li:last-child"))
  wait(1s)
  show_menu(tab)
  expect dishes(tab)[..3] == ["Sunset for two", "Fisherman's supper", "Hammock lunch"]
}

test "a form closes when another tab takes its entry away" {
  (first, second) = (open_tab("/"), open_tab("/"))
  open_entry(first, ["Sweets section", "Banana roti ฿60"])
  open_entry(second, ["Sweets section"])
  second.click("Take out Banana roti")
  wait(1s)
  expect first.texts(css(".crumbs")) == ["Sabai Sabai › Sweets"]
}

test "after an undo closes a new dish, the next dishes still go in the section" {
  tab = open_tab("/")
  open_entry(tab, ["Sweets section"])
  add(tab, "Cake", "New dish “Cake”")
  tab.click("Open Cake")
  tab.click("Undo")
  for name in ["Pie", "Tart"] {
    tab.type("Add", name)
    tab.press("enter")
  }

  for name in ["Pie", "Tart"] {
    open_entry(tab, ["{name} dish, draft"])
    tab.click("Ready")
  }

  show_menu(tab)
  expect dishes(tab).has("Pie") and dishes(tab).has("Tart")
}

test "a section marks just the dishes that are off today" {
  tab = open_tab("/")
  toggle(tab, ["Squid"])
  open_entry(tab, ["From the grill section"])
  expect tab.texts(css(".what:has(.badge) button")) == ["🦑 Grilled squid"]
  expect tab.texts(css(".line .badge")) == ["not today"]
}
