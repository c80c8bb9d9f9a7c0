// These tests use the whole page, as a volunteer would over a session.
import json
import test_tabs { BrowserTab, css, open_tab }
import ./bank
import ./card { Exercise }
import ./chain { Chain }
import ./helpers {
  chain_of, enter, heading, next, open_shop_pip, open_step, open_with_every_shape, parts, plant,
}
import ./known { Known }
import ./sentence { Sentence, Token }
import ./sounds { Sound }
import ./word { Word }

with test_tabs

// These are written out by hand, so that they don't share a mistake with the page's own tables.
const taught_letters = ["s", "a", "t", "p", "i", "n", "m", "d", "g", "o", "c", "k", "sh", "ch"]

fn expect_only_taught_parts(tab: BrowserTab) {
  expect tab.texts(css("[data-shape=whole_word]")).all(text => text.lower_ascii() == "the")
  sounded = tab.texts(css(".part:not([data-shape=whole_word])"))
  expect not sounded.is_empty() and sounded.all(text => taught_letters.has(text.lower_ascii()))
}

// The fewest swaps, additions and removals that turn one list into the other.
fn distance(a: [Text], b: [Text]) -> Int {
  if a.is_empty() or b.is_empty() { return a.size + b.size }
  swap = distance(a[1..], b[1..]) + (if a[0].equals_no_case_ascii(b[0]) { 0 } else { 1 })
  min(swap, 1 + min(distance(a[1..], b), distance(a, b[1..])))
}

test "through a session full of stumbles, every part is taught and every link is one change" {
  tab = open_with_every_shape()
  for label in ["Tick all up to here: Next sounds", "sh as in ship", "ch as in chick", "the"] {
    tab.click(label)
  }

  tab.click("Start reading")
  var previous = List<Text>(), links = 0
  while not tab.is_visible("Make the take-home page") {
    expect_only_taught_parts(tab)
    if heading(tab).starts_with("Sentence") {
      tab.click(css(".word:last-child button:last-of-type"))
      previous = []
    } else {
      if not previous.is_empty() {
        expect distance(previous, parts(tab)) == 1
        links += 1
      }

      is_cut_short = tab.count(css(".links li")) < 6 and tab.texts(css("#next")) == ["Next"]
      expect tab.has_text(css(".caption"), "No other word fits") == is_cut_short
      previous = parts(tab)
    }

    next(tab)
  }

  expect links >= 24
  tab.click("Make the take-home page")
  expect_only_taught_parts(tab)
}

test "every screen fits a phone, even with a very long name" {
  set_time_limit(120s)
  tab = open_tab("/")
  tab.resize(360, 740)
  for label in ["sh as in ship", "o as in octopus", "p as in pig"] { tab.click(label) }
  enter(tab, "Names", "Wolfeschlegelsteinhausenbergerdorff")
  expect not tab.overflows_horizontally(css("html"))
  tab.click("Start reading")
  expect not tab.overflows_horizontally(css("html"))
  next(tab)
  open_step(tab, "Take home")
  expect tab.count(css(".words li")) == 2 and not tab.overflows_horizontally(css("html"))
}

test "clicking at random breaks nothing" {
  set_time_limit(120s)
  open_shop_pip().run_random_steps(150)
}

test "a chain from chipmunks fits a phone" {
  tab = open_tab("/")
  tab.resize(390, 740)
  plant(tab, Known { sounds: Sound.all }, showing: :chain(chain_of(:u, ["ch.i.p.m.u.nk.s"])))
  open_step(tab, "Read")
  expect parts(tab).size == 7 and not tab.overflows_horizontally(css("html"))
}

test "the bank's longest words fit the card on any screen, in a chain or in a line" {
  set_time_limit(120s)
  tab = open_tab("/")
  for word in Set.of(bank.entries.map(entry => entry.word).filter(word => word.text().size >= 8)) {
    :sounded(long) = word else continue
    for exercise in [
      Exercise.chain(json.decode<Chain>(json.fill(`{"trouble": "u", "words": [?]}`, long))),
      Exercise.sentence(Sentence { tokens: [Token { word, after: "?" }], sticker: "" }),
    ] {
      plant(tab, Known { sounds: Sound.all }, showing: exercise)
      open_step(tab, "Read")
      for width in [320, 390, 768] {
        tab.resize(width, 740)
        card = tab.bounding_box(css(".stage"))
        pieces = tab.bounding_boxes(css(".stage .word > *"))
        expect pieces.size >= long.sounds.size and card.x + card.width <= F64(width)
        expect pieces.all(box => box.x >= card.x and box.x + box.width <= card.x + card.width)
      }
    }
  }
}

// A test can't see a letter's shape, but a ligature is narrower than the letters that it joins. So
// each word here is measured against one that has the same letters in an order that can't be
// joined.
test "f isn't run together with i or with f in a chain's links" {
  set_time_limit(120s)
  tab = open_tab("/")
  for words in [["f.i.n.f.i.n", "n.i.f.n.i.f"], ["u.ff.u.ff.u", "f.u.f.u.f.u.f"]] {
    var widths = List<F64>()
    for word in words {
      plant(tab, Known { sounds: Sound.all }, showing: :chain(chain_of(:f, [word])))
      open_step(tab, "Read")
      expect tab.texts(css(".links li")) == [word.replace(".", "")]
      widths.push(tab.bounding_box(css(".links li")).width)
    }

    expect (widths[0] - widths[1]).abs() < 0.1
  }
}

test "nor are two f's run together in a word on a card, or on the take-home page" {
  set_time_limit(120s)
  tab = open_tab("/")
  words: List<Text> = ["uffuffu", "fufufuf"]
  plant(tab, Known { sight_words: words }, showing: :warm_up(words.map(text => Word.sight(text))))
  open_step(tab, "Read")
  on_card = tab.bounding_boxes(css(".stage .part"))
  next(tab)
  open_step(tab, "Take home")
  for boxes in [on_card, tab.bounding_boxes(css(".words .part"))] {
    expect boxes.size == 2 and (boxes[0].width - boxes[1].width).abs() < 0.1
  }
}
