// These tests use the whole page, as a volunteer would over a session.
import test_tabs { BrowserTab, css, wait }
import ./helpers {
  figures, first_row, first_sounds, heading, joined, listed_words, next, open_shop_pip, open_with,
  open_with_every_shape, parts, row,
}

with test_tabs

test "the README's first session runs as it's shown, whichever sentence comes first" {
  tab = open_with(first_sounds)
  tab.click("Start reading")
  if each(false, true) { tab.click("Skip") }
  if joined(tab, ".stage .word") == ["Pat", "sat."] { tab.click("Skip") }
  expect joined(tab, ".stage .word") == ["Tap,", "Pat!"]
  tab.click("p in tap")
  tab.click("Practice p")
  for word in ["tap", "sap", "sat", "pat", "at"] {
    wait(1s)
    expect joined(tab, ".stage .word") == [word]
    tab.click(if word == "at" { "Next" } else { "Next word" })
  }

  expect heading(tab) == "Sentence 2 of 8"
  tab.click("Stop early")
  expect figures(tab) == ["1", "7", "1"] and row(tab) == first_row
  expect listed_words(tab).size == 6 and joined(tab, ".words .shaky") == ["tap"]
  expect joined(tab, ".sentences .word") == ["Pat", "sat."]
  expect tab.texts(css(".to-watch")) == ["Sounds to watch: p as in pig"] and tab.is_enabled("Print")
}

// These are written out by hand, so that they don't share a mistake with the page's own tables.
const taught_letters = ["s", "a", "t", "p", "i", "n", "m", "d", "g", "o", "c", "k", "sh", "ch"]

fn expect_only_taught_parts(tab: BrowserTab) {
  expect tab.texts(css("[data-mark=whole_word]")).all(text => text.lower_ascii() == "the")
  sounded = tab.texts(css(".part:not([data-mark=whole_word])"))
  expect not sounded.is_empty() and sounded.all(text => taught_letters.has(text.lower_ascii()))
}

// The fewest swaps, additions and removals that turn one list into the other.
fn distance(a: [Text], b: [Text]) -> Int {
  if a.is_empty() or b.is_empty() { return a.size + b.size }
  swap = distance(a[1..], b[1..]) + (if a[0].equals_no_case_ascii(b[0]) { 0 } else { 1 })
  min(swap, 1 + min(distance(a[1..], b), distance(a, b[1..])))
}

test "through a session full of stumbles, every part is taught and every link is one change" {
  tab = open_with_every_shape()
  for label in ["Tick all up to here: Next sounds", "sh as in ship", "ch as in chick", "the"] {
    tab.click(label)
  }

  tab.click("Start reading")
  var previous = List<Text>(), changes = 0
  while not tab.is_visible("Make the take-home page") {
    expect_only_taught_parts(tab)
    if heading(tab).starts_with("Sentence") {
      tab.click(css(".word:last-child button:last-of-type"))
      previous = []
    } else {
      if not previous.is_empty() {
        expect distance(previous, parts(tab)) == 1
        changes += 1
      }

      is_cut_short = tab.count(css(".links li")) < 6 and tab.texts(css("#next")) == ["Next"]
      expect tab.has_text(css(".caption"), "No other word fits") == is_cut_short
      previous = parts(tab)
    }

    next(tab)
  }

  expect changes >= 24
  tab.click("Make the take-home page")
  expect_only_taught_parts(tab)
}

test "clicking at random breaks nothing" {
  set_time_limit(120s)
  open_shop_pip().run_random_steps(150)
}
