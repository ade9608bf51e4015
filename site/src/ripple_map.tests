import test_tabs { css, open_tab }
import ./driving { toggle }

test "the picture follows mango up to a dessert choice that holds" with test_tabs {
  tab = open_tab("/")
  tab.click("Ripple")
  toggle(tab, ["Mango"])
  expect tab.texts(css(".mark.sold_out .name")) == ["Mango"]
  expect tab.texts(css(".mark.blocked .name")) == ["Mango sticky rice"]
  expect tab.texts(css(".mark.holds text")) == ["Fruit", "2 of 3 left", "Dessert", "1 of 2 left"]

  // Mango is at the bottom. Fruit and the dish are side by side above it, and Dessert is on top.
  expect tab.count(css(".line")) == 3
  expect tab.attribute(css(".mark.blocked"), "transform") == "translate(262 150)"
  expect tab.attribute(css(".line.blocked"), "d") == "M262 150C262 118 188 118 188 86"
}
