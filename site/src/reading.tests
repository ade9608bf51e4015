// Reads back what the page shows, for the page tests.
import test_tabs { BrowserTab, css }

pub fn dishes(tab: BrowserTab) -> List<Text> { tab.texts(css(".dish h3")) }

// The texts of some part of one dish on the printed menu, such as its ".price".
pub fn printed(tab: BrowserTab, dish: Str, part: Str) -> List<Text> {
  tab.texts(css("[data-dish=\"{dish}\"] {part}"))
}

// The stand-in that the open form shows.
pub fn stand_in_shown(tab: BrowserTab) -> Text {
  tab.texts(css(".stand-in [value='{tab.value("Stand-in")}']")).join(", ")
}
