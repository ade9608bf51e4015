// The dialog, for a guest who has needs.
import test_tabs { css, open_tab, wait }
import ./driving { avoid_in_dialog, open_with_older_sample, tick }
import ./reading { dishes, obstacles, order_allergens, picked, printed, verdict }

with test_tabs

fn took_out(name: Str) -> Text { "We took out {name}, which didn't suit this guest." }

test "a need takes out just the picks that don't suit, and is for that order alone" {
  tab = open_tab("/")
  tab.click("Som tam")
  for pick in ["Heat: Thai hot", "Toppings: Peanuts", "Toppings: Dried shrimp"] { tab.click(pick) }
  expect verdict(tab) == ["Total ฿110", "Not vegetarian"]
  expect order_allergens(tab)
    == ["peanuts from Peanuts", "shellfish from Dried shrimp", "fish from Fish sauce"]

  avoid_in_dialog(tab, "shellfish")
  expect picked(tab) == ["Fish sauce", "Thai hot", "Peanuts"]
  expect verdict(tab) == [took_out("Dried shrimp"), "Total ฿95", "Not vegetarian"]
  expect tab.texts(css(".gone :is(.name, small)"))
    == ["Dried shrimp", "Dried shrimp has shellfish."]

  tab.click("Make it vegetarian")
  expect picked(tab) == ["Thai hot", "Peanuts"]
  expect verdict(tab)
    == [took_out("Dried shrimp"), took_out("Fish sauce"), "Pick 1 more for Seasoning."]
  expect order_allergens(tab).is_empty()
  tab.click("Seasoning: Soy sauce")
  expect order_allergens(tab)
    == ["peanuts from Peanuts", "gluten from Soy sauce", "soy from Soy sauce"]
  expect verdict(tab) == [took_out("Dried shrimp"), "Total ฿95", "Vegetarian"]

  tab.click("Close")
  expect dishes(tab).size == 20 and tab.is_disabled("Clear needs")
}

test "an open order follows what another tab ticks" {
  (counter, office) = (open_tab("/"), open_tab("/"))
  counter.click("Avoid peanuts")
  counter.click("Green curry")
  counter.click("Protein: Chicken")
  expect picked(counter) == ["Chicken", "House paste", "Jasmine rice"]
  expect verdict(counter) == ["Total ฿150", "Not vegetarian"]

  tick(office, "Shrimp paste", "peanuts")
  wait(1s)
  expect picked(counter) == ["Chicken", "Jasmine rice"]
  expect verdict(counter) == [took_out("House paste"), "Pick 1 more for Curry paste."]
  expect counter.texts(css(".gone :is(.name, small)"))
    == ["House paste", "Shrimp paste has peanuts."]
  counter.click("Curry paste: Jay paste")
  expect verdict(counter) == ["Total ฿160", "Not vegetarian"]

  tick(office, "Lemongrass", "None of these")
  wait(1s)
  expect obstacles(counter) == [
    "Green curry can't be made for this guest.",
    "Curry paste has no suitable option today.",
    "Allergens are unknown for Lemongrass (in House paste and Jay paste).",
    "Shrimp paste has peanuts (in House paste).",
    took_out("Jay paste"),
  ]
  expect printed(office, "Green curry", ".price") == ["from ฿130"]
  expect printed(office, "Green curry", ".allergens").last() == "Ask us about allergens"
}

test "an untouched dialog follows the cheapest order that suits" {
  tab = open_tab("/")
  tab.click("Avoid shellfish")
  tab.click("Green curry")
  expect verdict(tab) == ["Total ฿140", "Vegetarian"]
  tab.click("Make it vegan")
  expect verdict(tab) == ["Total ฿140", "Vegan"]
  tab.click(css("dialog .clear"))
  expect verdict(tab) == ["Total ฿130", "Not vegetarian"]
  avoid_in_dialog(tab, "soy")
  expect picked(tab) == ["Chicken", "House paste", "Jasmine rice"]
  tab.click("Close")
  expect dishes(tab).size == 16 and tab.is_checked("Avoid shellfish")
}

test "inside a set's dish only the pick goes, and it stays out when the need is dropped" {
  tab = open_tab("/")
  tab.click("Hammock lunch")
  tab.click("Pad thai, Toppings: Peanuts")
  for _ in 0..2 {
    avoid_in_dialog(tab, "peanuts")
    expect picked(tab) == ["Pad thai", "Tofu", "Fish sauce", "Young coconut"]
    expect verdict(tab) == [took_out("Peanuts"), "Total ฿160", "Not vegetarian"]
  }

  // Pad thai can't do without its egg, and the dish that she picks instead is filled to suit.
  tab.click("Make it vegan")
  expect picked(tab) == ["Young coconut"]
  tab.click("Main: Pad kra pao")
  expect picked(tab) == ["Pad kra pao", "Tofu", "Soy sauce", "Jasmine rice", "Young coconut"]
  expect verdict(tab) == ["Total ฿160", "Vegan"]
}

test "an order names each ingredient that brings an allergen, however deep, and what's unknown" {
  tab = open_tab("/")
  tick(tab, "Lime", "None of these")
  tab.click("Fisherman's supper")
  expect order_allergens(tab)
    == ["shellfish from Dried shrimp, Squid and Prawns", "fish from Fish sauce", "unknown for Lime"]
  tab.click("Close")
  tab.click("Young coconut")
  expect order_allergens(tab) == ["None of the nine, though traces are possible."]
}

test "an order from an older book names its food as unknown, and not its requests" {
  tab = open_with_older_sample()
  tab.click("Som tam")
  expect order_allergens(tab) == ["unknown for Green papaya, Lime and Fish sauce"]
}

test "on a phone, a struck-through name keeps to one line, above its reason" {
  tab = open_tab("/")
  tab.click("Avoid gluten")
  tab.click("Sunset for two")
  option = `.gone:has([aria-label="Mains: Pad kra pao"])`
  (name, reason) = (css("{option} .name"), css("{option} small"))
  expect tab.bounding_box(reason).x > tab.bounding_box(name).x + tab.bounding_box(name).width

  (width, height) = each((320, 640), (390, 844), (844, 390))
  tab.resize(width, height)
  (above, below) = (tab.bounding_box(name), tab.bounding_box(reason))
  expect above.height == tab.bounding_box(css(".answer .name", text: "Satay")).height
  expect below.y >= above.y + above.height and below.x == above.x
  expect not tab.overflows_horizontally(css("dialog"))
}
