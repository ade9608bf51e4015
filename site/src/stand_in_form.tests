// Names an ingredient's stand-in on its form.
import test_tabs { BrowserTab, css, open_tab, role }
import ./book { Entry }
import ./driving {
  name_stand_in, named, open_entry, open_ingredient, open_with_older_sample, save_elsewhere,
}
import ./reading { stand_in_shown }
import ./sample { sample_book }
import ./soundness

with test_tabs

fn offered(tab: BrowserTab) -> List<Text> { tab.texts(css(".stand-in option")) }

fn uses(tab: BrowserTab) -> List<Text> { tab.texts(css(".uses :is(span, button)")) }

test "an older book has no stand-in, and one is undone, saved and downloaded like any edit" {
  tab = open_with_older_sample()
  open_ingredient(tab, "Lime")
  expect stand_in_shown(tab) == "None"
  for name in ["Tamarind", "Pineapple"] { tab.type("Stand-in", name) }
  tab.click("Undo")
  expect stand_in_shown(tab) == "Tamarind"
  tab.reload()
  open_ingredient(tab, "Lime")
  expect stand_in_shown(tab) == "Tamarind"

  tab.click("More")
  tab.click("Download the recipe book")
  book = soundness.read(tab.downloads()[0].body.utf8_lossy())
  expect book.entry(named(book, "Lime")).stand_in == named(book, "Tamarind")
}

test "only the other ingredients are offered, and a request neither has one nor is one" {
  tab = open_tab("/")
  open_ingredient(tab, "Mushrooms")
  expect offered(tab).size == 31 and offered(tab)[..3] == ["None", "Banana", "Chicken"]
  expect not offered(tab).any(it => it is "Mushrooms" | "Mild" | "Nam jim")
  open_ingredient(tab, "Mild")
  expect offered(tab).is_empty()
}

test "a stand-in is in use, so it can't be deleted until it's no longer named" {
  tab = open_tab("/")
  open_entry(tab, ["From the grill section", "Beach skewers ฿60", "Skewers pick 2 to 3"])
  tab.click("Take out Sweetcorn")
  name_stand_in(tab, "Mushrooms", "Sweetcorn")
  open_ingredient(tab, "Sweetcorn")
  expect uses(tab) == ["Stands in for", "Mushrooms"]
  expect not tab.is_visible(role(:treeitem, "Not in use 1"))

  tab.click(css(".uses button"))
  tab.type("Stand-in", "None")
  expect tab.is_visible(role(:treeitem, "Not in use 1"))
  open_ingredient(tab, "Sweetcorn")
  tab.click("Delete for good")
  expect tab.is_visible(role(:treeitem, "Pantry 42"))
}

test "two that stand in for each other lead to each other, even if no recipe has one of them" {
  tab = open_tab("/")
  open_entry(tab, ["From the grill section", "Beach skewers ฿60", "Skewers pick 2 to 3"])
  tab.click("Take out Sweetcorn")
  name_stand_in(tab, "Sweetcorn", "Thai tea")
  name_stand_in(tab, "Thai tea", "Sweetcorn")
  open_ingredient(tab, "Thai tea")
  expect uses(tab) == ["Used in", "Thai iced tea", "Stands in for", "Sweetcorn"]
  tab.click(css(".uses button", text: "Sweetcorn"))
  expect uses(tab) == ["Stands in for", "Thai tea"] and stand_in_shown(tab) == "Thai tea"
  expect tab.texts(css("[role=treeitem][aria-selected=true]")) == ["Sweetcorn ingredient"]
}

test "neither can be moved to the Requests shelf" {
  tab = open_tab("/")
  name_stand_in(tab, "Lime", "Tamarind")
  open_ingredient(tab, each("Lime", "Tamarind"))
  tab.type("What is it?", "request")
  expect tab.value("What is it?") == "plant"
  expect tab.is_visible(
    "Tamarind can only stand in for Lime if both are ingredients, and neither is a request."
  )
}

test "the form follows another tab that adds an ingredient and names it" {
  tab = open_tab("/")
  open_ingredient(tab, "Lime")
  var book = sample_book()
  lemon = book.add(Entry { name: "Lemon", kind: :ingredient(:plant) })
  book.entry(named(book, "Lime")).stand_in = lemon
  save_elsewhere(tab, book)
  expect stand_in_shown(tab) == "Lemon"
}
