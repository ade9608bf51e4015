import test_tabs { BrowserTab, css, open_tab, role, wait }
import ./driving { enter, open_entry, show_menu, toggle }
import ./reading { dishes, printed }

with test_tabs

test "undo takes back edits and marks in turn, and skips one that was refused" {
  tab = open_tab("/")
  expect tab.is_disabled("Undo")
  toggle(tab, ["Squid"])
  open_entry(tab, ["Sweets section"])
  enter(tab, "Price of Banana roti", "75")
  enter(tab, "Name of the section", "")
  show_menu(tab)

  tab.click("Undo")
  expect printed(tab, "Banana roti", ".price") == ["฿60"] and dishes(tab).size == 19
  tab.press("ctrl+z")
  expect dishes(tab).size == 20 and tab.is_disabled("Undo")
  tab.click("Redo")
  tab.reload()
  expect printed(tab, "Banana roti", ".price") == ["฿60"] and dishes(tab).size == 19
}

test "undo can't erase what another tab has done" {
  (first, second) = (open_tab("/"), open_tab("/"))
  toggle(first, ["Squid"])
  expect not first.is_disabled("Undo")
  toggle(second, ["Mango"])
  wait(1s)
  expect first.is_disabled("Undo")
}

// Another tab saves a book with these sold out, and this one hasn't heard of that yet.
fn mark_unheard(tab: BrowserTab, names: [Str]) {
  other = open_tab("/", browser: "other")
  toggle(other, names)
  tab.store(:local, "book", other.stored(:local, "book"), is_heard: false)
}

fn marked_after_reload(tab: BrowserTab) -> List<Text> {
  tab.reload()
  tab.texts(css(".jar.sold_out .name"))
}

test "undoing a mark keeps one that another tab made just before it" {
  tab = open_tab("/")
  mark_unheard(tab, ["Squid"])
  toggle(tab, ["Mango"])
  tab.click("Undo")
  expect marked_after_reload(tab) == ["Squid"]
}

test "undo can't erase a mark that this tab hasn't heard of yet" {
  tab = open_tab("/")
  toggle(tab, ["Mango"])
  mark_unheard(tab, ["Mango", "Squid"])
  tab.click("Undo")
  expect marked_after_reload(tab) == ["Squid", "Mango"]
}

test "redo can't erase a mark that this tab hasn't heard of yet" {
  tab = open_tab("/")
  toggle(tab, ["Mango"])
  tab.click("Undo")
  mark_unheard(tab, ["Squid"])
  tab.click("Redo")
  expect marked_after_reload(tab) == ["Squid"]
}

test "an empty menu is started only after a yes, and each screen says what to do" {
  tab = open_tab("/")
  for answer in ["Cancel", "Replace"] {
    expect dishes(tab).size == 20
    tab.click("More")
    tab.click("Start an empty menu…")
    tab.click(answer)
  }

  expect tab.is_visible("There's nothing to order today.")
  expect tab.is_visible("The pantry is empty. Add ingredients in the recipe book.")
  open_entry(tab, [])
  expect tab.is_visible("There's nothing here yet.")
  tab.click("Undo")
  show_menu(tab)
  expect dishes(tab).size == 20
}

test "a downloaded book opens on another device" {
  laptop = open_tab("/")
  toggle(laptop, ["Coconut"])
  laptop.click("More")
  laptop.click("Download the recipe book")

  phone = open_tab("/", browser: "phone")
  phone.add_file("book.json", "application/json", laptop.downloads()[0].body)
  phone.click("More")
  phone.click("Open a recipe book…")
  phone.type(css("input[type=file]"), "book.json")
  phone.click("Replace")
  expect dishes(phone).size == 14 and dishes(phone) == dishes(laptop)
}

test "a file that isn't a recipe book changes nothing" {
  tab = open_tab("/")
  tab.add_file("notes.json", "application/json", "[1, 2]".bytes)
  tab.click("More")
  tab.click("Open a recipe book…")
  tab.type(css("input[type=file]"), "notes.json")
  expect tab.is_visible("That isn't a recipe book from this page.")
  expect dishes(tab).size == 20 and tab.is_disabled("Undo")
}

test "a printout has just the menu" {
  tab = open_tab("/")
  for is_printing in [false, true] {
    tab.set_printing(is_printing)
    expect tab.is_visible("Sabai Sabai")
    for control in ["What has run out?", "Print", "Ripple"] {
      expect tab.is_visible(control) == not is_printing
    }
  }
}

test "every screen fits a phone" {
  tab = open_tab("/")
  tab.resize(360, 740)
  toggle(tab, ["Squid", "Coconut"])
  for screen in ["Ripple", "Recipe book", "Today's menu"] {
    tab.click(role(:tab, screen))
    expect not tab.overflows_horizontally(css("html"))
  }

  tab.click("Fisherman's supper")
  expect not tab.overflows_horizontally(css("dialog"))
}

test "random clicks and typing never break the page" {
  set_time_limit(120s)
  tab = open_tab("/")
  tab.run_random_steps(60)
  tab.reload()
  open_entry(tab, [])
  tab.run_random_steps(60)
}
