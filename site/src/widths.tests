// Each word is whole wherever she reads it, and the take-home page fits one sheet.
import json
import random
import test_tabs { BrowserTab, css, open_tab }
import ./bank
import ./card { Exercise }
import ./chain { Chain }
import ./common_words { common_sight_words }
import ./helpers { chain_of, enter, first_day, next, open_step, parts, plant, start_reading }
import ./known { Known }
import ./progress { Progress }
import ./sentence { Sentence }
import ./session { Session }
import ./sounds { Sound }
import ./vocabulary { Vocabulary }
import ./word { Word }

with test_tabs

// Each word in `area` is on one line, inside it and clear of the others. At least one has to be
// short, since a word that has wrapped is known by being taller than the rest.
fn expect_whole_words(tab: BrowserTab, area: Str) {
  frame = tab.bounding_box(css(area))
  pieces = tab.bounding_boxes(css("{area} .part"))
  expect pieces.all(box => (box.height - pieces[0].height).abs() < 1.0)
  expect not tab.overflows_horizontally(css("html, {area}, {area} .word, {area} .part"))
  words = tab.bounding_boxes(css("{area} .word, {area} .stars"))
  for i, box in words {
    expect box.x >= frame.x - 0.5 and box.x + box.width <= frame.x + frame.width + 0.5
    expect not words[..i].any(other => other.overlaps(box))
  }
}

fn expect_whole_page(tab: BrowserTab) {
  for width in [320, 1280] {
    tab.resize(width, 740)
    for area in [".words", ".sentences"] { expect_whole_words(tab, area) }
  }

  tab.set_printing(true)
  for area in [".words", ".sentences"] { expect_whole_words(tab, area) }
  expect not tab.overflows_horizontally(css(".paper header, .paper h2"))

  // Inside the margins, Letter is 950 pixels high.
  expect tab.bounding_box(css(".page")).height <= 950.0
  tab.set_printing(false)
}

fn expect_whole_on_phones(tab: BrowserTab, area: Str) {
  for width in [320, 375, 390] {
    tab.resize(width, 740)
    expect_whole_words(tab, area)
  }
}

test "every screen fits a phone, even with a very long name" {
  set_time_limit(120s)
  tab = open_tab("/")
  tab.resize(360, 740)
  for label in ["sh as in ship", "o as in octopus", "p as in pig"] { tab.click(label) }
  enter(tab, "Names", "Wolfeschlegelsteinhausenbergerdorff")
  expect not tab.overflows_horizontally(css("html"))
  tab.click("Start reading")
  expect not tab.overflows_horizontally(css("html"))
  next(tab)
  open_step(tab, "Take home")
  expect tab.count(css(".words li")) == 2 and not tab.overflows_horizontally(css("html"))
}

test "a chain from chipmunks fits a phone" {
  tab = open_tab("/")
  tab.resize(390, 740)
  plant(tab, Known { sounds: Sound.all }, showing: :chain(chain_of(:u, ["ch.i.p.m.u.nk.s"])))
  open_step(tab, "Read")
  expect parts(tab).size == 7 and not tab.overflows_horizontally(css("html"))
}

test "the bank's longest words fit the card on any screen, in a chain or in a line" {
  set_time_limit(120s)
  tab = open_tab("/")
  for word in Set.of(bank.entries.map(entry => entry.word).filter(word => word.text().size >= 8)) {
    :sounded(long) = word else continue
    for exercise in [
      Exercise.chain(json.decode<Chain>(json.fill(`{"trouble": "u", "words": [?]}`, long))),
      Exercise.sentence(Sentence { tokens: [Token { word, after: "?" }], sticker: "" }),
    ] {
      plant(tab, Known { sounds: Sound.all }, showing: exercise)
      open_step(tab, "Read")
      for width in [320, 390, 768] {
        tab.resize(width, 740)
        card = tab.bounding_box(css(".stage"))
        pieces = tab.bounding_boxes(css(".stage .word > *"))
        expect pieces.size >= long.sounds.size and card.x + card.width <= F64(width)
        expect pieces.all(box => box.x >= card.x and box.x + box.width <= card.x + card.width)
      }
    }
  }
}

const long_words = "something grandmother Wednesday everything grandfather sometimes somewhere "
  + "neighborhood tomorrow remember"

test "long sight words and a long name are whole on their cards, and on the take-home page" {
  set_time_limit(240s)
  tab = open_tab("/")
  tab.click("said")
  enter(tab, "Other sight words", long_words)
  enter(tab, "Names", "Mohammed")
  start_reading(tab)
  var unread = (long_words + " Mohammed").words().list().map(word => Text(word))
  while not unread.is_empty() {
    if tab.is_visible("Start a new session") { tab.click("Start a new session") }
    showing = unread.filter(word => tab.count(css(".word[aria-label={word}]")) > 0)
    if showing.is_empty() {
      tab.click("Skip")
      continue
    }

    expect_whole_on_phones(tab, ".stage")
    unread.retain(word => not showing.has(word))
    next(tab)
  }

  open_step(tab, "Take home")
  expect tab.count(css(".words [data-mark=whole_word]")) == 12
  for _ in 0..8 {
    expect_whole_page(tab)
    tab.click("Shuffle the page")
  }
}

// Her card has `text`, and so does any sentence that the Sounds screen can show.
fn plant_word(tab: BrowserTab, text: Str, is_warm_up: Bool) {
  (word, short) = (Word.sight(text), Word.sight("I"))
  tokens: List<Token> = [Token { word, before: "“", after: "”?" }, Token { word: short }]
  exercise: Exercise = if is_warm_up {
    :warm_up([word, short])
  } else {
    :sentence(Sentence { tokens, sticker: "" })
  }

  plant(tab, Known { sight_words: ["I", "said"], names: [text] }, showing: exercise)
}

test "fifteen of any letter stay on one line of the narrowest card, with their punctuation" {
  set_time_limit(240s)
  tab = open_tab("/")
  tab.resize(320, 740)
  open_step(tab, "Read")
  letters = "abcdefghijklmnopqrstuvwxyz"
  for letter in (letters + letters.upper_ascii() + "ŴéßæŒЩжΩش").chars {
    plant_word(tab, "{letter}".repeat(15), false)
    expect_whole_words(tab, ".stage")
  }
}

test "a word of any length up to fifteen is whole in a sentence, a warm-up and the preview" {
  set_time_limit(240s)
  tab = open_tab("/")
  for text in [
    "mum",
    "Mommom",
    "Wwwwwwwwww",
    "MAMMAMMAMMAMMAM",
    "Mmmmm-Wwwww-Mm'mmm",
    "No\u{308}e\u{308}mmmmm",
  ] {
    for (step, area, is_warm_up) in [
      ("Read", ".stage", false), ("Read", ".stage", true), ("Sounds", ".sample", false),
    ] {
      plant_word(tab, text, is_warm_up)
      open_step(tab, step)
      for width in [320, 600, 1000] {
        tab.resize(width, 740)
        expect_whole_words(tab, area)
      }
    }
  }
}

// Her secure words are long, so that sentences wrap. She missed every sound of all the others.
fn open_crowded_page(
  name: Str,
  clean_chain: Chain? = none,
  names: List<Text> = ["Alexandria-Josephine"],
) -> BrowserTab {
  known = Known { sounds: Sound.all, sight_words: common_sight_words, names }

  var progress = Progress()
  for i, entry in Vocabulary(known).entries {
    if entry.word is :sight(_)
        or entry.role == :helper
        or (entry.word.text().size >= 6 and i % 3 == 0) {
      progress.note_right(entry.word)
    } else {
      progress.note_misread(entry.word, entry.word.sounds())
    }
  }

  session = Session { day: first_day, stickers: List.filled(8, Text("⭐")), clean_chain }
  tab = open_tab("/")
  plant(tab, known, progress: progress, session: session, name: name)
  open_step(tab, "Take home")
  tab
}

test "a crowded page names all four shapes in order, and still fits one sheet" {
  set_time_limit(120s)
  tab = open_crowded_page("Alexandria Wolfeschlegel")
  expect tab.texts(css(".shapes-to-watch"))
    == ["Shapes to watch: Added s, End blend, Start blend, Two syllables"]
  var tallest = 0.0
  for _ in 0..20 {
    tab.set_printing(true)
    tallest = max(tallest, tab.bounding_box(css(".sentences")).height)
    expect tab.bounding_box(css(".page")).height <= 950.0
    tab.set_printing(false)
    tab.click("Shuffle the page")
  }

  expect tallest > 260.0  // One of those pages had two sentences that wrapped.
}

fn long_chain() -> Chain {
  chain_of(:r, [
    "t.r.i.ck.s", "b.r.i.ck.s", "b.r.i.ck", "b.r.i.ng", "b.r.i.ng.s_bugs", "r.i.ng.s_bugs",
  ])
}

// A search of the bank found none wider, in DejaVu Sans.
fn widest_chain() -> Chain {
  chain_of(:m, ["ch.i.m.p.s", "ch.o.m.p.s", "ch.o.m.p", "ch.a.m.p", "c.a.m.p", "c.a.m.p.s"])
}

test "a crowded page still fits one sheet with a long chain, which takes one line" {
  set_time_limit(120s)
  tab = open_crowded_page(
    "Alexandria Wolfeschlegel",
    clean_chain: each(long_chain(), widest_chain()),
  )
  expect tab.count(css(".words li")) == 20 and tab.count(css(".sentences li")) == 4
  expect tab.count(css(".to-watch")) == 1
  expect tab.texts(css(".shapes-to-watch"))
    == ["Shapes to watch: Added s, End blend, Start blend, Two syllables"]
  var tallest = 0.0
  for _ in 0..10 {
    tab.set_printing(true)
    tallest = max(tallest, tab.bounding_box(css(".sentences")).height)
    boxes = tab.bounding_boxes(css(".chain .link"))
    expect boxes.size == 6 and boxes.all(box => box.y == boxes[0].y)
    expect tab.bounding_box(css(".page")).height <= 950.0
    tab.set_printing(false)
    tab.click("Shuffle the page")
  }

  expect tallest > 260.0  // One of those pages had two sentences that wrapped.
}

test "on a phone the chain wraps between its words, and none is cut off" {
  set_time_limit(120s)
  tab = open_crowded_page("Ada", clean_chain: each(long_chain(), widest_chain()))
  for width in [390, 320] {
    tab.resize(width, 740)
    (frame, boxes) = (tab.bounding_box(css(".chain")), tab.bounding_boxes(css(".chain .link")))
    expect boxes.size == 6 and boxes[5].y >= boxes[0].y + boxes[0].height
    expect boxes.all(box => box.x >= frame.x and box.x + box.width <= frame.x + frame.width)
    expect boxes.all(box => (box.height - boxes[0].height).abs() < 1.0)
    expect not tab.overflows_horizontally(css("html, .paper, .chain .link, .chain .word"))
  }
}

test "however many long names she has, each is whole, and a crowded page fits one sheet" {
  set_time_limit(240s)
  (letters, child) = each(
    ("abcdefghijklmnopqrstuvwxyz", "ALEXANDRIA WOLFESCHLEGEL"),
    ("mw", "Mmmmmmmmmmmmmmm Wwwwwwww"),
    ("WЩŒ", "WWWWWWWWWWWWWWW"),
  )
  var rng = random.new(1), names = List<Text>()
  choices = letters.chars.list()
  for _ in 0..400 {
    var name = "W"
    for _ in 0..14 - rng.below(2) * rng.below(9) {
      name.push_char(choices[rng.below(choices.size)])
    }

    names.push_unique(name)
  }

  tab = open_crowded_page(child, clean_chain: each(none, some(widest_chain())), names: names)
  for _ in 0..8 {
    expect tab.count(css(".words li")) == 20 and tab.count(css(".sentences li")) == 4
    expect_whole_page(tab)
    tab.click("Shuffle the page")
  }
}
