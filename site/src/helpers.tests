// The words, steps and questions that the tests share.
import json
import test_tabs { BrowserTab, css, open_tab, role, wait }
import time
import ./card { Card, Exercise }
import ./chain { Chain }
import ./drill { Drill }
import ./known { Known }
import ./progress { Progress }
import ./roster { Roster }
import ./session { Session }
import ./sounds { Sound }
import ./word { Spelling, Word }

// `divided` is written as in words.txt, such as "sh.i.p".
pub fn spelling(divided: Str) -> Spelling { Spelling.parse(divided) else panic("not a word") }

pub fn sounded(divided: Str) -> Word { :sounded(spelling(divided)) }

pub fn chain_of(trouble: Sound, divided: [Str]) -> Chain {
  words = divided.map(word => spelling(word))
  json.decode<Chain>(json.fill(`{"trouble": ?, "words": ?}`, trouble, words))
}

// Opens the page, and presses each of these.
pub fn open_with(labels: [Str]) -> BrowserTab {
  tab = open_tab("/")
  for label in labels { tab.click(label) }
  tab
}

pub const shape_boxes = ["Added s", "End blend", "Start blend", "Two syllables"]

pub fn open_with_every_shape() -> BrowserTab { open_with(shape_boxes) }

// With sh, o, p and i, the only sentence is "Shop, Pip!", and the only other words are "ship",
// "pip" and "pop". So a test can know what every card will be.
pub fn open_shop_pip() -> BrowserTab {
  tab = open_with_every_shape()
  for sound in ["sh as in ship", "o as in octopus", "p as in pig", "i as in insect"] {
    tab.click(sound)
  }

  tab.click("Start reading")
  tab
}

// Presses the main button, and leaves time for the child to read.
pub fn next(tab: BrowserTab, times: Int = 1) {
  for _ in 0..times {
    tab.click(css("#next"))
    wait(1s)
  }
}

pub fn enter(tab: BrowserTab, field: Str, text: Str) {
  tab.type(field, text)
  tab.press("enter")
}

pub fn pick(tab: BrowserTab, item: Str) {
  tab.click(css("#readers"))
  tab.click(css("[role^=menuitem]", text: item))
}

pub fn enter_name(tab: BrowserTab, item: Str, name: Str) {
  pick(tab, item)
  tab.type(css("dialog input"), name)
  tab.click("Save")
}

pub fn parts(tab: BrowserTab) -> List<Text> { tab.texts(css(".stage .part")) }

pub fn tapped(tab: BrowserTab) -> List<Text> { tab.texts(css(".part[aria-pressed=true]")) }

pub fn heading(tab: BrowserTab) -> Text { tab.texts(css("main h2")).join(" | ") }

pub fn ticked_shapes(tab: BrowserTab) -> List<Text> {
  shape_boxes.filter(box => tab.is_checked(box)).map(box => Text(box))
}

pub fn open_step(tab: BrowserTab, title: Str) { tab.click(role(:tab, title)) }

pub fn stored_text(tab: BrowserTab) -> Text {
  tab.stored(:local, "readers") else panic("nothing was saved")
}

pub fn stored_roster(tab: BrowserTab) -> Roster { json.decode<Roster>(stored_text(tab)) }

pub fn stored_drill(tab: BrowserTab) -> Drill { stored_roster(tab).current.drill }

// The page hears this as another tab's save.
pub fn store_text(tab: BrowserTab, text: Str) { tab.store(:local, "readers", text) }

pub fn reload_with(tab: BrowserTab, text: Str) {
  store_text(tab, text)
  tab.reload()
}

// A test's clock starts on this day.
pub const first_day = time.Date.parse("2027-03-01") else panic("not a date")

// Saves the record of an only child, who is partway through a session.
pub fn plant(
  tab: BrowserTab,
  known: Known,
  showing: Exercise? = none,
  progress: Progress = Progress(),
  session: Session = Session { day: first_day },
  name: Str = "",
) {
  cards: List<Card> = if showing is some(exercise) { [Card { exercise }] } else { [] }
  roster = json.fill(
    `{"current": {"id": 1, "name": ?, "drill": {"known": ?, "progress": ?, "session": ?, "cards": ?}}}`,
    name,
    known,
    progress,
    session,
    cards,
  )
  store_text(tab, roster)
}

// How JSON from before there were shapes is written once it has been opened.
pub fn with_every_shape(saved: Str) -> Text {
  shapes = `"shapes":["added_s","end_blend","start_blend","two_syllables"]`
  saved.replace(`},"progress"`, "," + shapes + `},"progress"`)
}

pub const row_title = "Change one sound at a time"
pub const first_row = "tap → sap → sat → pat → at"
pub const first_sounds = ["s as in sun", "a as in apple", "t as in tent", "p as in pig"]

// The page gives a word with a space between its parts.
pub fn joined(tab: BrowserTab, selector: Str) -> List<Text> {
  tab.texts(css(selector)).map(text => text.replace(" ", ""))
}

pub fn row(tab: BrowserTab) -> Text { joined(tab, ".chain .link, .chain .arrow").join(" ") }

pub fn has_no_row(tab: BrowserTab) -> Bool {
  tab.is_visible("Print") and not tab.is_visible(row_title) and tab.count(css(".chain")) == 0
}

pub fn listed_words(tab: BrowserTab) -> List<Text> { joined(tab, ".words li").sorted() }

pub fn figures(tab: BrowserTab) -> List<Text> { tab.texts(css(".figures dd")) }

pub fn start_reading(tab: BrowserTab) {
  for sound in first_sounds { tab.click(sound) }
  tab.click("Start reading")
}

pub fn skip_to(tab: BrowserTab, sentence: Str) {
  open_step(tab, "Read")
  while joined(tab, ".stage .word").join(" ") != sentence { tab.click("Skip") }
}

pub fn skip_to_word(tab: BrowserTab, word: Str) {
  open_step(tab, "Read")
  for _ in 0..300 {
    if tab.count(css(".stage .word[aria-label={word}]")) > 0 { return }
    tab.click("Skip")
  }

  panic("{word} never came up")
}

// Taps a part of the sentence, and moves on to its chain.
pub fn stumble(tab: BrowserTab, sentence: Str, part: Str) {
  skip_to(tab, sentence)
  tab.click(part)
  next(tab)
}

// She's a new child with s, a, t and p, and has come to `sentence`.
pub fn open_at(sentence: Str) -> BrowserTab {
  tab = open_tab("/")
  start_reading(tab)
  skip_to(tab, sentence)
  tab
}

pub fn open_after_first_chain() -> BrowserTab {
  tab = open_at("Tap, Pat!")
  tab.click("p in tap")
  next(tab, times: 6)  // That's the sentence, and then the five words of `first_row`.
  open_step(tab, "Take home")
  tab
}
