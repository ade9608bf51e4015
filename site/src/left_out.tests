import test_tabs { BrowserTab, css, open_tab, role }
import ./book { Line }
import ./driving {
  add, avoid_in_dialog, named, open_entry, open_with, open_with_older_sample, show_menu, toggle,
}
import ./reading { left_out_dishes, left_out_rows, obstacles, ripple_rows, why_left_out }
import ./sample { sample_book }

with test_tabs

test "the dishes that can't suit are listed under the menu with their reasons, on screen only" {
  tab = open_tab("/")
  expect not tab.is_visible(css(".left-out"))
  tab.click("Avoid shellfish")
  expect left_out_rows(tab) == [
    (
      "Fisherman's supper",
      "Dried shrimp has shellfish (in Chilli jam, in Tom yum broth, in Tom yum). "
        + "From the boat needs 2 suitable options, and has only Lime sea bass. "
        + "Squid has shellfish (in Grilled squid). Prawns has shellfish (in Tamarind prawns).",
    ),
    ("Tom yum", "Dried shrimp has shellfish (in Chilli jam, in Tom yum broth)."),
    ("Grilled squid", "Squid has shellfish."),
    ("Tamarind prawns", "Prawns has shellfish."),
  ]
  expect tab.is_visible(css(".left-out"))
  tab.set_printing(true)
  expect not tab.is_visible(css(".left-out"))
}

test "places that aren't each inside the next are a plain list" {
  tab = open_tab("/")
  tab.click("Avoid fish")
  expect left_out_rows(tab)[0]
    == (
      "Fisherman's supper",
      "From the boat has no suitable option today. "
        + "Fish sauce has fish (in Nam jim, Grilled squid, Tamarind prawns and Lime sea bass). "
        + "Sea bass has fish (in Lime sea bass).",
    )
}

test "a choice that two needs leave empty says what's wrong with each option" {
  tab = open_tab("/")
  for allergen in ["fish", "soy"] { tab.click("Avoid {allergen}") }
  expect why_left_out(tab, "Pad thai")
    == "Seasoning has no suitable option today (in Pad thai sauce). "
      + "Fish sauce has fish (in Pad thai sauce). Soy sauce has soy (in Pad thai sauce)."
}

test "a dish that's off for everyone isn't listed, and one in two sections is listed once" {
  tab = open_tab("/")
  open_entry(tab, ["Drinks section"])
  add(tab, "Tom yum", "Tom yum dish")
  show_menu(tab)
  toggle(tab, ["Squid", "Sea bass"])
  tab.click("Vegetarian menu")
  expect left_out_dishes(tab) == ["Tom yum", "Tamarind prawns"]
}

test "in an older book, each reason says that allergens are unknown" {
  tab = open_with_older_sample()
  tab.click("Avoid peanuts")
  reasons = left_out_rows(tab).map(row => row.1)
  expect reasons.size == 20 and reasons.all(it => it.contains("Allergens are unknown for"))
}

// Opens the sample with one more line in a recipe, which is its first or its last.
fn open_adding(part: Str, to: Str, is_first: Bool) -> BrowserTab {
  var book = sample_book()
  (line, outer) = (Line { part: named(book, part) }, named(book, to))
  edit lines = book.entry(outer).lines
  lines.insert(if is_first { 0 } else { lines.size }, line)
  open_with(book)
}

test "a dish that has fish sauce itself doesn't blame only its dip" {
  tab = open_adding("Fish sauce", "Grilled squid", each(true, false))
  tab.click("Avoid fish")
  reason = "Fish sauce has fish (in Nam jim and Grilled squid itself)."
  expect why_left_out(tab, "Grilled squid") == reason
  expect why_left_out(tab, "Tamarind prawns") == "Fish sauce has fish."
  expect why_left_out(tab, "Lime sea bass")
    == "Sea bass has fish. Fish sauce has fish (in Nam jim)."
  expect why_left_out(tab, "Fisherman's supper")
    == "From the boat has no suitable option today. Fish sauce has fish "
      + "(in Nam jim, Grilled squid itself, Tamarind prawns and Lime sea bass). "
      + "Sea bass has fish (in Lime sea bass)."

  tab.click("Clear needs")
  tab.click("Grilled squid")
  avoid_in_dialog(tab, "fish")
  expect obstacles(tab) == ["Grilled squid can't be made for this guest.", reason]
}

test "nor does one that's short of lime, in the ripple or on its form" {
  tab = open_adding("Lime", "Grilled squid", each(true, false))
  toggle(tab, ["Lime"])
  reason = "We're out of Lime (in Nam jim and Grilled squid itself)."
  tab.click(role(:tab, "Ripple"))
  expect ripple_rows(tab, "Off the menu").has(("Grilled squid", reason))
  open_entry(tab, ["From the grill section", "Grilled squid ฿220"])
  expect tab.texts(css(".today p")) == ["Not available today. {reason}"]
}

test "a broth that has dried shrimp itself doesn't blame only its jam" {
  tab = open_adding("Dried shrimp", "Tom yum broth", each(true, false))
  tab.click("Avoid shellfish")
  expect why_left_out(tab, "Tom yum")
    == "Dried shrimp has shellfish (in Chilli jam and Tom yum broth itself)."
  expect why_left_out(tab, "Fisherman's supper") is some(reason)
    and reason.starts_with(
      "Dried shrimp has shellfish (in Chilli jam, Tom yum broth itself and Tom yum)."
    )
}

test "a sauce that's sold out is named with itself too" {
  tab = open_adding("Coconut milk", "Satay", each(true, false))
  toggle(tab, ["Coconut milk"])
  reason = "We're out of Coconut milk (in Peanut sauce and Satay itself)."
  tab.click(role(:tab, "Ripple"))
  off = ripple_rows(tab, "Off the menu")
  expect off.has(("Satay", reason)) and off.has(("Green curry", "We're out of Coconut milk."))
  open_entry(tab, ["Small plates section", "Satay ฿110"])
  expect tab.texts(css(".today p")) == ["Not available today. {reason}"]
}
