// A word is never cut in two, wherever she reads it.
import test_tabs { BrowserTab, css, open_tab }
import ./card { Exercise }
import ./helpers {
  enter, expect_whole_page, expect_whole_words, next, open_step, plant, start_reading,
}
import ./known { Known }
import ./sentence { Sentence }
import ./word { Word }

with test_tabs

const long_words = "something grandmother Wednesday everything grandfather sometimes somewhere "
  + "neighborhood tomorrow remember"

fn expect_whole_on_phones(tab: BrowserTab, area: Str) {
  for width in [320, 375, 390] {
    tab.resize(width, 740)
    expect_whole_words(tab, area)
  }
}

test "long sight words and a long name are whole on their cards, and on the take-home page" {
  set_time_limit(240s)
  tab = open_tab("/")
  tab.click("said")
  enter(tab, "Other sight words", long_words)
  enter(tab, "Names", "Mohammed")
  start_reading(tab)
  var unread = (long_words + " Mohammed").words().list().map(word => Text(word))
  while not unread.is_empty() {
    if tab.is_visible("Start a new session") { tab.click("Start a new session") }
    showing = unread.filter(word => tab.count(css(".word[aria-label={word}]")) > 0)
    if showing.is_empty() {
      tab.click("Skip")
      continue
    }

    expect_whole_on_phones(tab, ".stage")
    unread.retain(word => not showing.has(word))
    next(tab)
  }

  open_step(tab, "Take home")
  expect tab.count(css(".words [data-shape=whole_word]")) == 12
  for _ in 0..8 {
    expect_whole_page(tab)
    tab.click("Shuffle the page")
  }
}

// Her card has `text`, and so does any sentence that the Sounds screen can show.
fn show_word(tab: BrowserTab, text: Str, is_warm_up: Bool) {
  (word, short) = (Word.sight(text), Word.sight("I"))
  tokens: List<Token> = [Token { word, before: "“", after: "”?" }, Token { word: short }]
  exercise: Exercise = if is_warm_up {
    :warm_up([word, short])
  } else {
    :sentence(Sentence { tokens, sticker: "" })
  }

  plant(tab, Known { sight_words: ["I", "said"], names: [text] }, showing: exercise)
}

test "fifteen of any letter stay on one line of the narrowest card, with their punctuation" {
  set_time_limit(240s)
  tab = open_tab("/")
  tab.resize(320, 740)
  open_step(tab, "Read")
  letters = "abcdefghijklmnopqrstuvwxyz"
  for letter in (letters + letters.upper_ascii() + "ŴéßæŒЩжΩش").chars {
    show_word(tab, "{letter}".repeat(15), false)
    expect_whole_words(tab, ".stage")
  }
}

test "a word of any length up to fifteen is whole in a sentence, a warm-up and the preview" {
  set_time_limit(240s)
  tab = open_tab("/")
  for text in [
    "mum",
    "Mommom",
    "Wwwwwwwwww",
    "MAMMAMMAMMAMMAM",
    "Mmmmm-Wwwww-Mm'mmm",
    "No\u{308}e\u{308}mmmmm",
  ] {
    for (step, area, is_warm_up) in [
      ("Read", ".stage", false), ("Read", ".stage", true), ("Sounds", ".sample", false),
    ] {
      show_word(tab, text, is_warm_up)
      open_step(tab, step)
      for width in [320, 600, 1000] {
        tab.resize(width, 740)
        expect_whole_words(tab, area)
      }
    }
  }
}
