// Reads figures back from the page, for the page tests.
import test_tabs { BrowserTab, css }

pub fn dishes(tab: BrowserTab) -> List<Text> { tab.texts(css(".dish h3")) }

// The texts of some part of one dish on the printed menu, such as its ".price".
pub fn printed(tab: BrowserTab, dish: Str, part: Str) -> List<Text> {
  tab.texts(css("[data-dish=\"{dish}\"] {part}")).map(text => text.replace("\u{a0}", " "))
}

// Marks each of these as sold out, or as back in stock.
pub fn toggle(tab: BrowserTab, names: [Str]) {
  for name in names { tab.click("{name} is sold out") }
}
