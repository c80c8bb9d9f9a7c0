import json
import test_tabs { BrowserTab, css, open_tab }
import ./helpers {
  enter_name, figures, first_day, first_row, has_no_row, heading, next, open_shop_pip, open_step,
  parts, pick, reload_with, row, stored_drill, stored_roster, stored_text, tapped, ticked_shapes,
  with_every_shape,
}
import ./known { nothing_ticked }

with test_tabs

// A tab that's frozen, or in the back/forward cache, misses what other tabs save.
fn save_unheard(tab: BrowserTab, roster: Roster) {
  tab.store(:local, "readers", json.encode(roster), is_heard: false)
}

test "Back, in a tab that missed a change of reader, doesn't give one child's record to another" {
  tab = open_shop_pip()
  next(tab)
  var roster = stored_roster(tab)
  roster.add("Omar")
  save_unheard(tab, roster)
  tab.click("Back")
  expect stored_drill(tab).known == nothing_ticked
}

test "a press in a tab that has fallen behind changes no record, and the tab catches up" {
  set_time_limit(120s)
  (step, control) = each(
    ("Read", "Sh in shop"),
    ("Read", "Next"),
    ("Read", "Skip"),
    ("Read", "Back"),
    ("Sounds", "p as in pig"),
    ("Sounds", "the"),
    ("Take home", "Start a new session"),
  )
  tab = open_shop_pip()
  next(tab)
  open_step(tab, step)

  var roster = stored_roster(tab)
  is_another_child = each(true, false)
  if is_another_child { roster.add("Omar") }
  roster.change_drill(copy roster.current, drill => {
    var rng = random.new(1)
    drill.set_known(Known { sounds: [:s, :a, :t, :p] }, edit rng)
    drill.start_first_session(first_day, edit rng)
  })

  save_unheard(tab, roster)

  tab.click(control)
  expect stored_roster(tab) == roster
  open_step(tab, "Read")
  expect tab.count(css(".word[aria-label=Pat]")) == 1 and tab.is_disabled("Back")
}

test "the reading goes on when the browser can't save" {
  tab = open_shop_pip()
  tab.set_storage_full(true)
  next(tab, times: 2)
  expect heading(tab) == "Sentence 3 of 8"
}

// This was saved while typed words lost their capitals, and sentences still had "lick".
const roster_before_capitals =
  `{"current":{"id":1,"name":"","drill":{"known":{"sounds":["s","t","i","l","ck"],`
    + `"sight_words":["said","monday","tv","I'm","down"],"names":["Maya"]},"progress":{"session":1,`
    + `"words":{"Maya":{"is_shaky":false,"session":1,"missed":[]},`
    + `"monday":{"is_shaky":false,"session":1,"missed":[]},`
    + `"lick":{"is_shaky":false,"session":1,"missed":[]},`
    + `"licks":{"is_shaky":false,"session":1,"missed":[]}}},`
    + `"session":{"day":"2027-03-01","stickers":["🍀"],"sentences_seen":["Lick it, Maya!"],`
    + `"words_read":18,"words_misread":0},"cards":[{"exercise":{"sentence":{"tokens":[`
    + `{"word":{"sight":"Maya"},"before":"","after":"","is_capital":true},`
    + `{"word":{"sounded":{"sounds":["s","i","t","s"],"is_name":false}},"before":"","after":".",`
    + `"is_capital":false}],"sticker":"💺"}},"taps":[],"step":0}]}},"others":[],"highest_removed_id":0}`

test "a record from before the sight words were mended opens with nothing lost" {
  tab = open_tab("/")
  reload_with(tab, roster_before_capitals)
  expect tab.texts(css(".chip")) == ["Maya ×", "monday ×", "tv ×", "I'm ×", "down ×"]
  open_step(tab, "Read")
  expect parts(tab) == ["Maya", "s", "i", "t", "s"]
  open_step(tab, "Take home")
  expect tab.texts(css(".words li")).sorted() == ["Maya", "l i ck", "l i ck s", "monday"]
  expect json.encode(stored_roster(tab)) == with_every_shape(roster_before_capitals)
}

// The page saved this before there were shapes, at the second word of a chain from "spat".
const roster_before_shapes =
  `{"current":{"id":1,"name":"","drill":{"known":{"sounds":["s","a","t","p","i","n"],`
    + `"sight_words":[],"names":[]},"progress":{"session":1,"words":{`
    + `"an":{"is_shaky":false,"session":1,"missed":[]},`
    + `"ant":{"is_shaky":false,"session":1,"missed":[]},`
    + `"spat":{"is_shaky":true,"session":1,"missed":["p"]}}},"session":{"day":"2027-03-01",`
    + `"stickers":["🐜"],"sentences_seen":["An ant sat.","An ant spat."],"words_read":4,`
    + `"words_misread":1},"cards":[{"exercise":{"chain":{"trouble":"p","words":[`
    + `{"sounds":["s","p","a","t"],"is_name":false},{"sounds":["s","p","a","n"],"is_name":false},`
    + `{"sounds":["p","a","n"],"is_name":false},{"sounds":["p","a","t"],"is_name":false},`
    + `{"sounds":["s","a","t"],"is_name":false},{"sounds":["s","a","p"],"is_name":false}]}},`
    + `"taps":[{"position":1,"place":3}],"step":1}]}},"others":[],"highest_removed_id":0}`

test "a child from before there were shapes has all four, and one who's added has none" {
  tab = open_tab("/")
  reload_with(tab, roster_before_shapes)
  expect ticked_shapes(tab).size == 4
  open_step(tab, "Read")
  expect parts(tab) == ["s", "p", "a", "n"] and tapped(tab) == ["n"]
  for _ in 0..2 { tab.click("a in span") }
  expect stored_text(tab) == with_every_shape(roster_before_shapes)

  enter_name(tab, "Add a reader", "Ada")
  expect ticked_shapes(tab) == []
  pick(tab, "Reader 1")
  tab.click("End blend")
  tab.reload()
  expect ticked_shapes(tab) == ["Added s", "Start blend", "Two syllables"]
  pick(tab, "Ada")
  expect ticked_shapes(tab) == []
}

// The page saved this before a chain went home, on the third word of the chain from "tap".
const roster_before_chains_went_home =
  `{"current":{"id":1,"name":"","drill":{"known":{"sounds":["s","a","t","p"],"sight_words":[],`
    + `"names":[],"shapes":[]},"progress":{"session":1,"words":{`
    + `"tap":{"is_shaky":true,"session":1,"missed":["p"]},`
    + `"Pat":{"is_shaky":false,"session":1,"missed":[]},`
    + `"sap":{"is_shaky":false,"session":1,"missed":[]}}},"session":{"day":"2027-03-01",`
    + `"stickers":["🍀"],"sentences_seen":["Pat sat.","Tap, Pat!"],"words_read":4,`
    + `"words_misread":1},"cards":[{"exercise":{"chain":{"trouble":"p","words":[`
    + `{"sounds":["t","a","p"],"is_name":false},{"sounds":["s","a","p"],"is_name":false},`
    + `{"sounds":["s","a","t"],"is_name":false},{"sounds":["p","a","t"],"is_name":false},`
    + `{"sounds":["a","t"],"is_name":false}]}},"taps":[],"step":2}]}},"others":[],`
    + `"highest_removed_id":0}`

test "a chain that was begun on the earlier page goes home whole, and nothing is lost" {
  tab = open_tab("/")
  reload_with(tab, roster_before_chains_went_home)
  open_step(tab, "Take home")
  expect has_no_row(tab)

  open_step(tab, "Read")
  expect heading(tab) == "Word chain for p as in pig" and parts(tab) == ["s", "a", "t"]
  for _ in 0..2 { tab.click("a in sat") }
  expect stored_text(tab) == roster_before_chains_went_home
  next(tab, times: 3)
  open_step(tab, "Take home")
  expect row(tab) == first_row and figures(tab) == ["1", "7", "1"]
}
