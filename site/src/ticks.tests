// Ticks an ingredient's allergens on its form.
import test_tabs { BrowserTab, css, open_tab, role }
import ./driving { add, open_entry, open_ingredient, open_with_older_sample, tick }
import ./soundness

with test_tabs

const unknown = "Its allergens are unknown, so it may have any of them."

fn ticked(tab: BrowserTab) -> List<Text> {
  tab.texts(css(".allergens :is(label:has(:checked), p)"))
}

test "the form has the nine allergens, and an ingredient with no tick left is unknown" {
  tab = open_tab("/")
  open_ingredient(tab, "Oyster sauce")
  expect tab.texts(css(".allergens label")) == [
    "peanuts", "tree nuts", "shellfish", "fish", "egg", "dairy", "gluten", "soy", "sesame",
    "None of these",
  ]
  expect ticked(tab) == ["shellfish", "gluten", "soy"]
  tab.click("None of these")
  expect ticked(tab) == ["None of these"]
  tab.click("sesame")
  expect ticked(tab) == ["sesame"]
  tab.click("sesame")
  expect ticked(tab) == [unknown]
  expect tab.is_visible(role(:treeitem, "Oyster sauce allergens unknown"))
}

test "a tick is undone, saved and downloaded like any edit" {
  tab = open_tab("/")
  open_ingredient(tab, "Flour")
  for box in ["sesame", "egg", "Undo"] { tab.click(box) }
  expect ticked(tab) == ["gluten", "sesame"]
  tab.reload()
  open_ingredient(tab, "Flour")
  expect ticked(tab) == ["gluten", "sesame"]

  tab.click("More")
  tab.click("Download the recipe book")
  book = soundness.read(tab.downloads()[0].body.utf8_lossy())
  expect book.entries.values().first_where(it => it.name == "Flour")?.allergens
    == [:gluten, :sesame]
}

test "a tick keeps one that another tab made just before it" {
  (tab, other) = (open_tab("/"), open_tab("/", browser: "other"))
  open_ingredient(tab, "Lime")
  tick(other, "Lime", "peanuts")
  tab.store(:local, "book", other.stored(:local, "book"), is_heard: false)
  tab.click("sesame")
  expect ticked(tab) == ["peanuts", "sesame"]
}

test "a new ingredient is marked as unknown, and a request has none until some are ticked" {
  tab = open_tab("/")
  open_entry(tab, ["Sweets section", "Banana roti ฿60"])
  add(tab, "Extra crunchy", "New ingredient “Extra crunchy”")
  expect tab.texts(css(".line .badge")) == ["allergens unknown"]
  tab.click("Open Extra crunchy")
  expect ticked(tab) == [unknown]

  tab.type("What is it?", "request")
  expect ticked(tab) == ["None of these"]
  tab.click("peanuts")
  expect ticked(tab) == ["peanuts"]
  tab.click("peanuts")
  expect ticked(tab) == ["None of these"]
  tab.type("What is it?", "plant")
  expect ticked(tab) == [unknown]
}

test "all the food in an older book is marked as unknown" {
  tab = open_with_older_sample()
  open_entry(tab, ["Pantry 43"])
  rows = tab.texts(role(:treeitem))
  expect rows.count(row => row.ends_with("allergens unknown")) == 31
  expect rows.count(row => row.ends_with("ingredient")) == 3
}
