import random
import test_tabs { BrowserTab, css, open_tab, wait }
import ./driving { toggle }
import ./reading { dishes }

with test_tabs

test "a saved book that's cut short can be downloaded until its notice is dismissed" {
  tab = open_tab("/")
  toggle(tab, ["Coconut"])
  whole = tab.stored(:local, "book") else panic("a mark is saved")
  cut_short = whole.first_bytes(whole.size - 9)
  tab.store(:local, "book", cut_short)
  tab.reload()
  expect dishes(tab).size == 20 and tab.count(css(".notice")) == 1

  toggle(tab, ["Squid"])
  tab.reload()
  expect tab.count(css(".notice")) == 1
  tab.click("Download the saved text")
  expect tab.downloads()[0].body == cut_short.bytes

  tab.click("Dismiss this notice")
  expect tab.count(css(".notice")) == 0
  tab.reload()
  expect dishes(tab).size == 19 and tab.count(css(".notice")) == 0
}

// What each notice's button downloads.
fn within_reach(tab: BrowserTab) -> List<Text> {
  earlier = tab.downloads().size
  for row in 1..=tab.count(css(".notice")) { tab.click(css(".notice:nth-child({row}) .download")) }

  tab.downloads()[earlier..].map(file => file.body.utf8_lossy())
}

test "whatever is done in either tab, each unread book is within reach until it's dismissed" {
  set_time_limit(120s)
  var rng = random.new(u32(each(0..8)))
  var damaged: List<Text> = ["", `{"entries":[]}`, " ผัดไทย 🦑\r\n", "[1, 2"]
  rng.shuffle(edit damaged)
  tabs = [open_tab("/"), open_tab("/")]
  var waiting = List<Text>()
  for step in 0..10 {
    tab = tabs[rng.below(2)]
    match if step == 0 { 0 } else { rng.below(6) } {
      0 | 1 => if damaged.pop() is some(text) {
        toggle(tab, ["Mango"])
        tab.store(:local, "book", text)
        for it in tabs { it.reload() }
        waiting.push(text)
      }
      2 => toggle(tab, ["Squid"])
      3 => if not tab.is_disabled("Undo") { tab.click("Undo") }
      4 => tab.reload()
      else => if within_reach(tab).first() is some(text) {
        tab.click(css(".notice:first-child .dismiss"))
        waiting.retain(it => it != text)
      }
    }

    wait(1s)
    for it in tabs { expect within_reach(it).sorted() == waiting.sorted() }
  }
}
