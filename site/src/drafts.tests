import test_tabs { BrowserTab, css, open_tab, wait }
import ./driving { add, enter, open_entry, show_menu, toggle }
import ./reading { dishes, printed, verdict }

with test_tabs

fn is_on_either_menu(tab: BrowserTab, name: Str) -> Bool {
  var is_found = false
  for _ in 0..2 {
    is_found = is_found or tab.has_text(css(".paper"), name)
    tab.click("Vegetarian menu")
  }

  is_found
}

test "a new dish is on neither menu until it's ready" {
  tab = open_tab("/")
  open_entry(tab, ["Small plates section"])
  add(tab, "Pork larb", "New dish “Pork larb”")
  tab.click("Open Pork larb")
  add(tab, "Sticky rice", "Sticky rice ingredient")
  show_menu(tab)
  expect not is_on_either_menu(tab, "Pork larb")
  toggle(tab, ["Squid"])
  tab.click("Restock all")
  tab.reload()
  expect not is_on_either_menu(tab, "Pork larb")
  expect tab.texts(css(".drafts")) == ["Not ready, so not on the menu: Pork larb."]

  open_entry(tab, ["Small plates section", "Pork larb dish, draft"])
  add(tab, "Pork", "Pork ingredient")
  enter(tab, "Price in Small plates", "120")
  tab.click("Ready")
  show_menu(tab)
  expect printed(tab, "Pork larb", ":is(.price, .vegetarian)") == ["฿120"]
  expect tab.count(css(".drafts")) == 0

  tab.click("Undo")
  expect not is_on_either_menu(tab, "Pork larb") and tab.is_visible(css(".drafts"))
  tab.set_printing(true)
  expect not tab.is_visible(css(".drafts"))
}

test "a draft is no option, and keeps off the menu a set that can't do without it" {
  tab = open_tab("/")
  open_entry(tab, ["Set meals section", "Sunset for two ฿420", "Starter pick 1"])
  add(tab, "Fish cakes", "New dish “Fish cakes”")
  open_entry(tab, ["Fisherman's supper ฿560"])
  tab.type("Add", "Fish cakes")
  tab.press("enter")
  expect tab.texts(css(".today p")) == ["Not available today. Fish cakes isn't ready."]
  show_menu(tab)
  expect printed(tab, "Sunset for two", ":is(.price, .choice)")[..2]
    == ["from ฿420", "Starter pick 1 Satay · Spring rolls · Tom yum +30"]
  expect not dishes(tab).has("Fisherman's supper") and tab.count(css(".summary .badge")) == 0
  tab.click("Sunset for two")
  expect tab.texts(css("form:first-child .answer .name")) == ["Satay", "Spring rolls", "Tom yum"]
  tab.click("Close")
  tab.click("Ripple")
  expect tab.is_visible("The sea is calm")

  open_entry(tab, [])
  tab.click("Open Fish cakes")
  tab.click("Ready")
  show_menu(tab)
  expect printed(tab, "Sunset for two", ".choice")[0]
    == "Starter pick 1 Satay · Spring rolls · Tom yum +30 · Fish cakes"
  expect printed(tab, "Fisherman's supper", ".price") == ["from ฿600"]
}

test "a dish that's switched back to a draft leaves an open order, and the ripple" {
  (counter, office) = (open_tab("/"), open_tab("/"))
  counter.click("Sunset for two")
  counter.click("Starter: Tom yum")
  open_entry(office, ["Small plates section", "Tom yum ฿140"])
  office.click("Ready")
  wait(1s)
  expect verdict(counter)
    == ["We took out Tom yum, which could no longer be had.", "Pick 1 more for Starter."]

  office.click("Ripple")
  expect office.texts(css(".jar.draft .name")) == ["Tom yum"]
  toggle(office, ["Tom yum"])
  expect office.count(css(".sea")) == 0 and office.is_visible("The sea is calm")
  toggle(office, ["Satay"])
  expect office.texts(css(".sea .mark .name")) == ["Satay", "Starter"]
  expect office.texts(css(".mark.holds .caption")) == ["1 of 2 left"]
}

test "a set whose choice has only drafts left names them" {
  tab = open_tab("/")
  open_entry(tab, ["Wok and curry section"])
  for row in ["Pad kra pao ฿100", "Pad thai ฿110"] {
    open_entry(tab, [row])
    tab.click("Ready")
  }

  open_entry(tab, ["Set meals section", "Hammock lunch ฿160"])
  expect tab.texts(css(".today p")) == [
    "Not available today. Main has no option today. Pad thai isn't ready. Pad kra pao isn't ready.",
  ]
}

test "a set's form has its price in each section that lists it" {
  tab = open_tab("/")
  open_entry(tab, ["Drinks section"])
  add(tab, "Hammock", "Hammock lunch set")
  tab.click("Open Hammock lunch")
  expect tab.value("Price in Set meals") == "160" and tab.is_checked("Ready")
  enter(tab, "Price in Drinks", "175")
  enter(tab, "Price in Set meals", "-5")
  show_menu(tab)
  expect printed(tab, "Hammock lunch", ".price") == ["from ฿160", "from ฿175"]
}
