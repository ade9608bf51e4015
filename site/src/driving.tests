// Opens the page and works its controls, for the page tests.
import json
import test_tabs { BrowserTab, css, open_blank_tab, open_tab, role, wait }
import ./book { Book }
import ./recipe { Id }
import ./sample { sample_book }

// Opens the page in a browser that has this book saved.
pub fn open_with(book: Book) -> BrowserTab { open_with_text(json.encode(book)) }

// The sample as the page saved it before it had allergens or stand-ins.
pub fn open_with_older_sample() -> BrowserTab {
  var book = sample_book()
  for _, edit entry in book.entries { entry.allergens = none }
  saved = json.encode(book).replace(`,"allergens":null`, "")
  expect not saved.contains("allergens") and not saved.contains("stand_in")
  open_with_text(saved)
}

fn open_with_text(saved: Str) -> BrowserTab {
  tab = open_blank_tab()
  tab.store(:local, "book", saved)
  tab.visit("/")
  tab
}

// Opens the sample with this ingredient sold out, and a stand-in named for it.
pub fn open_using(stand_in: Str, ingredient: Str) -> BrowserTab {
  tab = open_tab("/")
  name_stand_in(tab, ingredient, stand_in)
  toggle(tab, [ingredient])
  tab
}

// Saves a book as another tab would, and waits until this one has heard of it.
pub fn save_elsewhere(tab: BrowserTab, book: Book) {
  tab.store(:local, "book", json.encode(book))
  wait(1s)
}

// Finds an entry, so that a test can change a book before the page opens it.
pub fn named(book: Book, name: Str) -> Id {
  book.entries.keys().first_where(id => book.entry(id).name == name) else panic("no {name}")
}

pub fn show_menu(tab: BrowserTab) { tab.click(role(:tab, "Today's menu")) }

// Marks each of these as sold out, or as back in stock.
pub fn toggle(tab: BrowserTab, names: [Str]) {
  for name in names { tab.click("{name} is sold out") }
}

// Avoids an allergen in the open dialog, or stops avoiding it.
pub fn avoid_in_dialog(tab: BrowserTab, allergen: Str) {
  tab.click(css("dialog [aria-label=\"Avoid {allergen}\"]"))
}

// Opens the recipe book, and goes down its tree by these rows, such as "Pad thai ฿110".
pub fn open_entry(tab: BrowserTab, rows: [Str]) {
  tab.click(role(:tab, "Recipe book"))
  for row in rows { tab.click(role(:treeitem, row)) }
}

// This is for the sample café, whose Pantry folder has 43 entries.
pub fn open_ingredient(tab: BrowserTab, name: Str) {
  open_entry(tab, [])
  if tab.attribute(role(:treeitem, "Pantry 43"), "aria-expanded") != "true" {
    open_entry(tab, ["Pantry 43"])
  }

  is_known = tab.count(role(:treeitem, "{name} ingredient")) > 0
  open_entry(tab, ["{name} {if is_known { "ingredient" } else { "allergens unknown" }}"])
}

// Types in a field and then leaves it, which is when it's saved.
pub fn enter(tab: BrowserTab, field: Str, text: Str) {
  tab.type(field, text)
  tab.press_in(field, "tab")
}

// Adds a part to the entry that's open.
pub fn add(tab: BrowserTab, typed: Str, suggestion: Str) {
  tab.type("Add", typed)
  tab.click(role(:option, suggestion))
}

// Presses one box on an ingredient's form, such as "soy", and goes back to the menu.
pub fn tick(tab: BrowserTab, ingredient: Str, box: Str) {
  open_ingredient(tab, ingredient)
  tab.click(box)
  show_menu(tab)
}

// Picks an ingredient's stand-in on its form, or "None", and goes back to the menu.
pub fn name_stand_in(tab: BrowserTab, ingredient: Str, stand_in: Str) {
  open_ingredient(tab, ingredient)
  tab.type("Stand-in", stand_in)
  show_menu(tab)
}
