// A field is saved as it's left, which happens halfway through a click on something else.
import test_tabs { BoundingBox, BrowserTab, css, open_tab, role, wait }
import ./driving { open_entry, open_ingredient }

with test_tabs

const name_field = "Name of the ingredient"

fn press(tab: BrowserTab, target: Str, is_touch: Bool) {
  if is_touch { tab.tap(target) } else { tab.click(target) }
}

fn saved_has(tab: BrowserTab, name: Str) -> Bool {
  tab.stored(:local, "book") is some(book) and book.contains("\"{name}\"")
}

test "a click in the tree after a rename opens what was clicked, and saves the name" {
  (name, clicked) = each(("Thai lime", "Peanuts"), ("Calamansi", "Egg"))
  tab = open_tab("/")
  open_ingredient(tab, "Lime")
  tab.type(name_field, name)
  press(tab, role(:treeitem, "{clicked} ingredient"), each(false, true))
  expect tab.value(name_field) == clicked
  expect tab.texts(css("[role=treeitem][aria-selected=true]")) == ["{clicked} ingredient"]
  expect saved_has(tab, name) and not saved_has(tab, "Lime")

  tab.click("Undo")
  expect saved_has(tab, "Lime") and tab.is_disabled("Undo")
}

test "a double click in the tree after a rename opens what was clicked" {
  tab = open_tab("/")
  open_ingredient(tab, "Lime")
  tab.type(name_field, "Thai lime")
  tab.double_click(role(:treeitem, "Peanuts ingredient"))
  expect tab.value(name_field) == "Peanuts"
}

const long_name = "Zesty little green limes from the morning market in Saladan, picked at sunrise, "
  + "washed twice and squeezed by hand for each and every plate"

// Where each thing that can be pressed is, and what the tree's rows say.
fn layout(tab: BrowserTab) -> (List<BoundingBox>, List<Text>) {
  (tab.bounding_boxes(css("button, input, select, [role=treeitem]")), tab.texts(role(:treeitem)))
}

test "whatever leaving a field changes, nothing moves until the press is over" {
  set_time_limit(120s)
  skewers: List<Text> = ["From the grill section", "Beach skewers ฿60", "Skewers pick 2 to 3"]
  edits: List<(List<Text>, Text, Text)> = [
    (["Pantry 43", "Banana ingredient"], name_field, long_name),
    (["Pantry 43", "Chilli jam sauce"], "Name of the sauce", "Allspice jam"),
    (["Sweets section", "Banana roti ฿60"], "Name of the dish", long_name),
    (["Sweets section", "Banana roti ฿60"], "Price in Sweets", "999999"),
    (["Sweets section"], "Price of Banana roti", "0"),
    (skewers, "Pick at least", "6"),
    (skewers, "Pick at least", "0"),
    (skewers, "Pick at most", "100000000"),
  ]
  (rows, field, text) = edits[each(0..edits.size)]
  tab = open_tab("/")
  open_entry(tab, rows.map(row => row[..]))
  tab.resize(each(1280, 390), 2000)
  tab.type(field, text)
  tab.hover(css(".contents h2"))
  before = layout(tab)

  tab.pointer_down()
  wait(1s)
  expect layout(tab) == before
  expect tab.value(field) == text and tab.is_enabled("Undo")

  tab.pointer_up()
  wait(1s)
  expect layout(tab) != before
}

test "a tick goes to the box that was pressed, though a long name then moves it" {
  tab = open_tab("/")
  open_ingredient(tab, "Lime")
  tab.type(name_field, long_name)
  press(tab, "sesame", each(false, true))
  expect tab.texts(css(".allergens label:has(:checked)")) == ["sesame"]
  expect tab.texts(css(".crumbs")) == [long_name]

  tab.click("Undo")
  expect tab.is_checked("None of these") and saved_has(tab, long_name)
}

test "a refusal that appears under the pointer doesn't take the click" {
  (field, text, refusal) = each(
    ("Name of the section", " ", "Everything needs a name."),
    ("Price of Banana roti", "x", "Price of Banana roti: This isn't valid."),
  )
  tab = open_tab("/")
  open_entry(tab, ["Sweets section"])
  tab.resize(390, 2000)

  // The window ends just under the button, which is then where messages appear.
  button = "Open Banana roti"
  tab.resize(390, tab.bounding_box(button).y.to_int_clamped(0, 2000) + 50)
  tab.type(field, text)
  press(tab, button, each(false, true))
  expect tab.is_visible(refusal)
  expect tab.texts(css(".crumbs")) == ["Sabai Sabai › Sweets › Banana roti"]
}
