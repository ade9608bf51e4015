// Reads back what the page shows, for the page tests.
import test_tabs { BrowserTab, css }

pub fn dishes(tab: BrowserTab) -> List<Text> { tab.texts(css(".dish h3")) }

// The texts of some part of one dish on the printed menu, such as its ".price".
pub fn printed(tab: BrowserTab, dish: Str, part: Str) -> List<Text> {
  tab.texts(css("[data-dish=\"{dish}\"] {part}"))
}

// The list under a guest's menu, with each dish and its reasons.
pub fn left_out_rows(tab: BrowserTab) -> List<(Text, Text)> { pairs(tab, ".left-out :is(dt, dd)") }

pub fn left_out_dishes(tab: BrowserTab) -> List<Text> { left_out_rows(tab).map(row => row.0) }

pub fn why_left_out(tab: BrowserTab, dish: Str) -> Text? {
  left_out_rows(tab).first_where(row => row.0 == dish)?.1
}

// Each of the ripple's lists has a heading such as "Off the menu 6".
pub fn ripple_headings(tab: BrowserTab) -> List<Text> { tab.texts(css(".outcomes h2")) }

// The rows under a heading such as "Off the menu", or none if the ripple hasn't that list.
pub fn ripple_rows(tab: BrowserTab, heading: Str) -> List<(Text, Text)> {
  at = ripple_headings(tab).find_where(it => it.starts_with(heading)) else return []
  pairs(tab, ".outcomes > :nth-child({at + 1}) li > *")
}

// What the ripple's picture says under a name, such as "up ฿20", without the emoji before it.
pub fn caption(tab: BrowserTab, name: Str) -> Text? {
  (_, text) = try pairs(tab, ".mark text").first_where(mark => mark.0 == name)
  if text[0] < 128 { text } else { try text.cut(' ').1 }
}

fn pairs(tab: BrowserTab, selector: Str) -> List<(Text, Text)> {
  tab.texts(css(selector)).chunks(2).map(pair => (pair[0], pair[1]))
}

// The options that are picked in the open dialog.
pub fn picked(tab: BrowserTab) -> List<Text> { tab.texts(css(".answer:has(:checked) .name")) }

// What the dialog says of an order: its lost picks and swaps, then its total or what's missing.
pub fn verdict(tab: BrowserTab) -> List<Text> { tab.texts(css(".verdict p")) }

// The dialog's receipt, and then its verdict.
pub fn bill(tab: BrowserTab) -> List<Text> { tab.texts(css(".receipt :is(li, p)")) }

pub fn order_allergens(tab: BrowserTab) -> List<Text> { tab.texts(css(".order-allergens div")) }

// What the dialog says in place of an order, when there can't be one.
pub fn obstacles(tab: BrowserTab) -> List<Text> { tab.texts(css(".obstacles :is(b, p)")) }

// The stand-in that the open form shows.
pub fn stand_in_shown(tab: BrowserTab) -> Text {
  tab.texts(css(".stand-in [value='{tab.value("Stand-in")}']")).join(", ")
}
