import json
import test_tabs { BrowserTab, css }
import ./helpers { next, open_shop_pip, open_step }

with test_tabs

fn stored_roster(tab: BrowserTab) -> Roster {
  json.decode<Roster>(tab.stored(:local, "readers") else panic("nothing was saved"))
}

// A tab that's frozen, or in the back/forward cache, misses what other tabs save.
fn save_unheard(tab: BrowserTab, roster: Roster) {
  tab.store(:local, "readers", json.encode(roster), is_heard: false)
}

test "Back, in a tab that missed a change of reader, doesn't give one child's record to another" {
  tab = open_shop_pip()
  next(tab)
  var roster = stored_roster(tab)
  roster.add("Omar")
  save_unheard(tab, roster)
  tab.click("Back")
  expect stored_roster(tab).current.drill.known == Known {}
}

test "a press in a tab that has fallen behind changes no record, and the tab catches up" {
  set_time_limit(120s)
  (step, control) = each(
    ("Read", "Sh in shop"),
    ("Read", "Next"),
    ("Read", "Skip"),
    ("Read", "Back"),
    ("Sounds", "p as in pig"),
    ("Sounds", "the"),
    ("Take home", "Start a new session"),
  )
  tab = open_shop_pip()
  next(tab)
  open_step(tab, step)

  var roster = stored_roster(tab)
  today = roster.current.drill.session.day else panic("no session")
  is_another_child = each(true, false)
  if is_another_child { roster.add("Omar") }
  roster.change_drill(copy roster.current, drill => {
    var rng = random.new(1)
    drill.set_known(Known { sounds: [:s, :a, :t, :p] }, edit rng)
    drill.resume(today, edit rng)
  })

  save_unheard(tab, roster)

  tab.click(control)
  expect stored_roster(tab) == roster
  open_step(tab, "Read")
  expect tab.count(css(".word[aria-label=Pat]")) == 1 and tab.is_disabled("Back")
}

test "one child's unreadable card erases nobody's record" {
  tab = open_shop_pip()
  var roster = stored_roster(tab)
  roster.add("Omar")
  damaged = json.encode(roster).replace(`["sh","o","p"]`, `["s","h","o","p"]`)
  expect damaged != json.encode(roster)
  tab.store(:local, "readers", damaged)
  tab.reload()
  open_step(tab, "Sounds")
  tab.click("s as in sun")
  expect stored_roster(tab).everyone().map(reader => (reader.name, reader.drill.known.sounds))
    == [("", [:p, :i, :o, :sh]), ("Omar", [:s])]
}
