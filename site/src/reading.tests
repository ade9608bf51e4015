// Reads back what the page shows, for the page tests.
import test_tabs { BrowserTab, css }

pub fn dishes(tab: BrowserTab) -> List<Text> { tab.texts(css(".dish h3")) }

// The texts of some part of one dish on the printed menu, such as its ".price".
pub fn printed(tab: BrowserTab, dish: Str, part: Str) -> List<Text> {
  tab.texts(css("[data-dish=\"{dish}\"] {part}"))
}

// The options that are picked in the open dialog.
pub fn picked(tab: BrowserTab) -> List<Text> { tab.texts(css(".answer:has(:checked) .name")) }

// What the dialog says of an order: its lost picks and swaps, then its total or what's missing.
pub fn verdict(tab: BrowserTab) -> List<Text> { tab.texts(css(".verdict p")) }

// The dialog's receipt, and then its verdict.
pub fn bill(tab: BrowserTab) -> List<Text> { tab.texts(css(".receipt :is(li, p)")) }

pub fn order_allergens(tab: BrowserTab) -> List<Text> { tab.texts(css(".warnings div")) }

// What the dialog says in place of an order, when there can't be one.
pub fn obstacles(tab: BrowserTab) -> List<Text> { tab.texts(css(".obstacles :is(b, p)")) }

// The stand-in that the open form shows.
pub fn stand_in_shown(tab: BrowserTab) -> Text {
  tab.texts(css(".stand-in [value='{tab.value("Stand-in")}']")).join(", ")
}
