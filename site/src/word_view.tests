// A word is never cut in two, wherever she reads it.
import test_tabs { BrowserTab, css, open_tab }
import ./helpers { enter, expect_whole_page, expect_whole_words, next, open_step, start_reading }

with test_tabs

const long_words = "something grandmother Wednesday everything grandfather sometimes somewhere "
  + "neighborhood tomorrow remember"

fn expect_whole_on_phones(tab: BrowserTab, area: Str) {
  for width in [320, 375, 390] {
    tab.resize(width, 740)
    expect_whole_words(tab, area)
  }
}

test "long sight words and a long name are whole on their cards, and on the take-home page" {
  set_time_limit(240s)
  tab = open_tab("/")
  tab.click("said")
  enter(tab, "Other sight words", long_words)
  enter(tab, "Names", "Mohammed")
  start_reading(tab)
  var unread = (long_words + " Mohammed").words().list().map(word => Text(word))
  while not unread.is_empty() {
    if tab.is_visible("Start a new session") { tab.click("Start a new session") }
    showing = unread.filter(word => tab.count(css(".word[aria-label={word}]")) > 0)
    if showing.is_empty() {
      tab.click("Skip")
      continue
    }

    expect_whole_on_phones(tab, ".stage")
    unread.retain(word => not showing.has(word))
    next(tab)
  }

  open_step(tab, "Take home")
  expect tab.count(css(".words [data-shape=whole_word]")) == 12
  for _ in 0..8 {
    expect_whole_page(tab)
    tab.click("Shuffle the page")
  }
}
