import test_tabs { css, open_tab }
import ./reading { dishes, toggle }

with test_tabs

test "a saved book that's cut short can be downloaded until its notice is dismissed" {
  tab = open_tab("/")
  toggle(tab, ["Coconut"])
  whole = tab.stored(:local, "book") else panic("a mark is saved")
  cut_short = whole.first_bytes(whole.size - 9)
  tab.store(:local, "book", cut_short)
  tab.reload()
  expect dishes(tab).size == 20 and tab.count(css(".notice")) == 1

  toggle(tab, ["Squid"])
  tab.reload()
  expect tab.count(css(".notice")) == 1
  tab.click("Download the saved text")
  expect tab.downloads()[0].body == cut_short.bytes

  tab.click("Dismiss this notice")
  expect tab.count(css(".notice")) == 0
  tab.reload()
  expect dishes(tab).size == 19 and tab.count(css(".notice")) == 0
}
