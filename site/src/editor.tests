import test_tabs { css, open_tab, wait }
import ./driving { enter, open_entry, show_menu, toggle }
import ./reading { dishes, printed }

with test_tabs

test "a shared choice is renamed in every dish that has it" {
  tab = open_tab("/")
  open_entry(tab, ["Wok and curry section", "Pad thai ฿110", "Protein pick 1"])
  expect tab.texts(css(".crumbs")) == ["Sabai Sabai › Wok and curry › Pad thai › Protein"]
  expect tab.texts(css(".uses button")) == ["Pad thai", "Green curry", "Pad kra pao"]
  enter(tab, "Name of the choice", "Made with")
  show_menu(tab)
  expect printed(tab, "Green curry", ".choice b")[0] == "Made with"
}

test "a name that's blank or taken is refused, and the old one comes back" {
  tab = open_tab("/")
  open_entry(tab, ["Pantry 43", "Banana ingredient"])
  enter(tab, "Name of the ingredient", "  ")
  expect tab.is_visible("Everything needs a name.")
  enter(tab, "Name of the ingredient", "squid")
  expect tab.is_visible("The pantry already has squid.")
  expect tab.value("Name of the ingredient") == "Banana"
}

test "a second space doesn't get a name into the pantry twice" {
  tab = open_tab("/")
  open_entry(tab, ["Pantry 43", "Banana ingredient"])
  enter(tab, "Name of the ingredient", "Fish  sauce")
  show_menu(tab)
  expect tab.texts(css(".jar .name")).count(name => name == "Fish sauce") == 1
}

test "a stricter rule raises the starting price, and one that can't be met hides the dish" {
  tab = open_tab("/")
  open_entry(tab, ["From the grill section", "Beach skewers ฿60", "Skewers pick 2 to 3"])
  enter(tab, "Pick at least", "4")
  expect tab.value("Pick at most") == "4"
  show_menu(tab)
  expect printed(tab, "Beach skewers", ".price") == ["from ฿{60 + 30 + 35 + 45 + 50}"]

  open_entry(tab, [])
  enter(tab, "Pick at least", "6")
  expect tab.has_text(css(".today"), "Not available today. Skewers needs 6 options")
  show_menu(tab)
  expect not dishes(tab).has("Beach skewers")
}

test "a rule that makes no sense isn't saved" {
  tab = open_tab("/")
  open_entry(tab, ["From the grill section", "Beach skewers ฿60", "Skewers pick 2 to 3"])
  enter(tab, "Pick at most", "0")
  enter(tab, "Pick at least", "-1")
  expect tab.texts(css(".rule")) == ["The menu says “pick 2 to 3”."]
  enter(tab, "Pick at most", "1")
  expect tab.texts(css(".rule")) == ["The menu says “pick 1”."]
}

test "an ingredient that's found to have fish in it takes the leaf off what it's nested in" {
  tab = open_tab("/")
  open_entry(tab, ["Wok and curry section", "Pad thai ฿110", "Pad thai sauce sauce"])
  expect tab.texts(css(".today p"))
    == ["Available today.", "Can be vegetarian. Seasoning: Soy sauce."]
  open_entry(tab, ["Tamarind ingredient"])
  tab.type("What is it?", "seafood")
  expect tab.texts(css(".today p"))[1] == "No vegetarian version. Tamarind isn't vegetarian."
  show_menu(tab)
  expect printed(tab, "Pad thai", ".vegetarian").is_empty()
  expect printed(tab, "Satay", ".vegetarian").is_empty()
  expect printed(tab, "Som tam", ".vegetarian").size == 1
}

test "an entry leads to what uses it, which says why it's off" {
  tab = open_tab("/")
  toggle(tab, ["Banana"])
  open_entry(tab, ["Pantry 43", "Banana ingredient"])
  tab.click(css(".uses button", text: "Banana roti"))
  expect tab.texts(css(".crumbs")) == ["Sabai Sabai › Sweets › Banana roti"]
  expect tab.texts(css(".today p")) == ["Not available today. We're out of Banana."]
}

test "what an entry's form says about vegetarians goes by today's pantry" {
  tab = open_tab("/")
  toggle(tab, ["Peanuts"])
  open_entry(tab, ["Small plates section", "Som tam ฿90"])
  expect tab.texts(css(".today p"))
    == ["Available today.", "Can be vegetarian. Seasoning: Soy sauce. Toppings: none."]

  show_menu(tab)
  toggle(tab, ["Soy sauce"])
  open_entry(tab, [])
  expect tab.texts(css(".today p"))
    == ["Available today.", "No vegetarian version. Seasoning has no vegetarian option today."]
}

test "the list of what an ingredient can be says which are vegetarian" {
  tab = open_tab("/")
  open_entry(tab, ["Pantry 43", "Banana ingredient"])
  expect tab.texts(css("label:not(.stand-in) option")) == [
    "From the sea (not vegetarian)", "Meat (not vegetarian)", "Egg and dairy (vegetarian)",
    "Plants (vegetarian)", "Requests (vegetarian)", "Not checked (not vegetarian)",
  ]
}

test "a dish's emoji and description are printed with it" {
  tab = open_tab("/")
  open_entry(tab, ["Sweets section", "Banana roti ฿60"])
  enter(tab, "Emoji", "🍌")
  enter(tab, "Description", "Crisp and hot")
  show_menu(tab)
  expect printed(tab, "Banana roti", ":is(.emoji, .note)") == ["🍌", "Crisp and hot"]
}

test "the browser asks before a reload loses a price that's just been typed" {
  tab = open_tab("/")
  open_entry(tab, ["Sweets section"])
  tab.type("Price of Banana roti", "75")
  tab.reload()
  expect tab.browser_messages() == ["Leave site?"]
}

test "each kind of field holds the page while it's unsaved, and only then" {
  forms: List<(List<Text>, Text, Text)> = [
    ([], "Name of the café", "Sabai"),
    (["Sweets section"], "Description", "After the sun"),
    (["Sweets section", "Banana roti ฿60"], "Emoji", "🍌"),
    (["Sweets section", "Banana roti ฿60"], "Price in Sweets", "65"),
    (["Drinks section", "Fruit shake ฿50", "Fruit pick 1 to 2"], "Pick at least", "2"),
    (["Drinks section", "Fruit shake ฿50", "Fruit pick 1 to 2"], "Pick at most", "3"),
    (["Drinks section", "Fruit shake ฿50", "Fruit pick 1 to 2"], "Price of Mango", "30"),
  ]
  (rows, field, text) = forms[each(0..forms.size)]
  tab = open_tab("/")
  open_entry(tab, rows.map(row => row[..]))
  tab.type(field, text)
  last_key = each("end", "enter", "tab")
  tab.press(last_key)
  tab.reload()
  expect tab.browser_messages().size == if last_key == "end" { 1 } else { 0 }
}

test "adding a part leaves nothing unsaved" {
  tab = open_tab("/")
  open_entry(tab, ["Sweets section", "Banana roti ฿60"])
  tab.type("Add", "Mango")
  tab.press("enter")
  tab.reload()
  expect tab.browser_messages().is_empty()
}

test "however an open entry goes, the editor stays where it is when that entry comes back" {
  (tab, other) = (open_tab("/"), open_tab("/"))
  rows = ["Drinks section", "Fruit shake ฿50", "Fruit pick 1 to 2", "Mango ฿25"]
  names = ["Drinks", "Fruit shake", "Fruit", "Mango"]
  level = each(0..rows.size)
  open_entry(tab, rows)
  open_entry(other, rows[..level])
  other.click("Take out {names[level]}")
  wait(1s)
  left_at = [(["Sabai Sabai"] + names[..level]).join(" › ")]
  expect tab.texts(css(".crumbs")) == left_at
  other.click("Undo")
  wait(1s)
  expect tab.texts(css(".crumbs")) == left_at
}
