// A field is saved as it's left, which happens halfway through a click on something else.
import test_tabs { BrowserTab, css, open_tab, role }
import ./reading { open_ingredient }

with test_tabs

const name_field = "Name of the ingredient"

fn press(tab: BrowserTab, target: Str, is_touch: Bool) {
  if is_touch { tab.tap(target) } else { tab.click(target) }
}

fn saved_has(tab: BrowserTab, name: Str) -> Bool {
  tab.stored(:local, "book") is some(book) and book.contains("\"{name}\"")
}

test "a click in the tree after a rename opens what was clicked, and saves the name" {
  (name, clicked) = each(("Thai lime", "Peanuts"), ("Calamansi", "Egg"))
  tab = open_tab("/")
  open_ingredient(tab, "Lime")
  tab.type(name_field, name)
  press(tab, role(:treeitem, "{clicked} ingredient"), each(false, true))
  expect tab.value(name_field) == clicked
  expect tab.texts(css("[role=treeitem][aria-selected=true]")) == ["{clicked} ingredient"]
  expect saved_has(tab, name) and not saved_has(tab, "Lime")

  tab.click("Undo")
  expect saved_has(tab, "Lime") and tab.is_disabled("Undo")
}
