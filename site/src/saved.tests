import json
import test_tabs { BrowserTab }
import ./helpers { next, open_shop_pip }

with test_tabs

fn stored_roster(tab: BrowserTab) -> Roster {
  json.decode<Roster>(tab.stored(:local, "readers") else panic("nothing was saved"))
}

// A tab that's frozen, or in the back/forward cache, misses what other tabs save.
fn save_unheard(tab: BrowserTab, roster: Roster) {
  tab.store(:local, "readers", json.encode(roster), is_heard: false)
}

test "Back, in a tab that missed a change of reader, doesn't give one child's record to another" {
  tab = open_shop_pip()
  next(tab)
  var roster = stored_roster(tab)
  roster.add("Omar")
  save_unheard(tab, roster)
  tab.click("Back")
  expect stored_roster(tab).current.drill.known == Known {}
}
