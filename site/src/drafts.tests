import test_tabs { BrowserTab, css, open_tab }
import ./reading { add, dishes, enter, open_entry, printed, show_menu, toggle }

with test_tabs

fn is_on_either_menu(tab: BrowserTab, name: Str) -> Bool {
  var is_found = false
  for _ in 0..2 {
    is_found = is_found or tab.has_text(css(".paper"), name)
    tab.click("Vegetarian menu")
  }

  is_found
}

test "a new dish is on neither menu until it's ready" {
  tab = open_tab("/")
  open_entry(tab, ["Small plates section"])
  add(tab, "Pork larb", "New dish “Pork larb”")
  tab.click("Open Pork larb")
  add(tab, "Sticky rice", "Sticky rice ingredient")
  show_menu(tab)
  expect not is_on_either_menu(tab, "Pork larb")
  toggle(tab, ["Squid"])
  tab.click("Restock all")
  tab.reload()
  expect not is_on_either_menu(tab, "Pork larb")
  expect tab.texts(css(".drafts")) == ["Not ready, so not on the menu: Pork larb."]

  open_entry(tab, ["Small plates section", "Pork larb dish, draft"])
  add(tab, "Pork", "Pork ingredient")
  enter(tab, "Price in Small plates", "120")
  tab.click("Ready")
  show_menu(tab)
  expect printed(tab, "Pork larb", ":is(.price, .vegetarian)") == ["฿120"]
  expect tab.count(css(".drafts")) == 0

  tab.click("Undo")
  expect not is_on_either_menu(tab, "Pork larb") and tab.is_visible(css(".drafts"))
  tab.set_printing(true)
  expect not tab.is_visible(css(".drafts"))
}

test "a draft is no option, and keeps off the menu a set that can't do without it" {
  tab = open_tab("/")
  open_entry(tab, ["Set meals section", "Sunset for two ฿420", "Starter pick 1"])
  add(tab, "Fish cakes", "New dish “Fish cakes”")
  open_entry(tab, ["Fisherman's supper ฿560"])
  tab.type("Add", "Fish cakes")
  tab.press("enter")
  expect tab.texts(css(".today p")) == ["Not available today. Fish cakes isn't ready."]
  show_menu(tab)
  expect printed(tab, "Sunset for two", ":is(.price, .choice)")[..2]
    == ["from ฿420", "Starter pick 1 Satay · Spring rolls · Tom yum +30"]
  expect not dishes(tab).has("Fisherman's supper") and tab.count(css(".summary .badge")) == 0
  tab.click("Sunset for two")
  expect tab.texts(css("form:first-child .answer .name")) == ["Satay", "Spring rolls", "Tom yum"]
  tab.click("Close")
  tab.click("Ripple")
  expect tab.is_visible("The sea is calm")

  open_entry(tab, [])
  tab.click("Open Fish cakes")
  tab.click("Ready")
  show_menu(tab)
  expect printed(tab, "Sunset for two", ".choice")[0]
    == "Starter pick 1 Satay · Spring rolls · Tom yum +30 · Fish cakes"
  expect printed(tab, "Fisherman's supper", ".price") == ["from ฿600"]
}
