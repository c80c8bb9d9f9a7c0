// Reads the saved roster, and keeps all that it can of one that's damaged, or that another
// release saved under other rules.
import json { Tree }
import ./drill { Drill }
import ./roster { Roster }

// Returns none if the damage is outside the children's drills.
pub fn read_roster(text: Str) -> Roster? {
  if json.try_decode<Roster>(text) is some(whole) { return whole }

  var tree = json.parse(text).tree() catch _ { return none }
  _ = tree.edit_at(["current"], reader => mend(edit reader))
  for i in 0..(tree.list_at("others")?.size else 0) {
    _ = tree.edit_at(["others", "{i}"], reader => mend(edit reader))
  }

  json.try_decode<Roster>(tree.json())
}

// Cards are only what was about to be read, and her record has the words of the chain for home.
// So whichever of those is damaged goes first. If that isn't enough, her drill is put by.
fn mend(edit reader: Tree) {
  text = reader.get("drill")?.json() else return
  if is_drill(text) { return }

  for (drops_cards, drops_chain) in [(true, false), (false, true), (true, true)] {
    var rest = copy reader
    if drops_cards { _ = rest.remove_at(["drill", "cards"]) }
    if drops_chain { _ = rest.remove_at(["drill", "session", "clean_chain"]) }
    if rest.get("drill") is some(drill) and is_drill(drill.json()) {
      reader = rest
      return
    }
  }

  afresh = json.parse(json.encode(Drill.for_new_child())).tree() catch _ {
    panic("a drill is JSON")
  }

  _ = reader.put("drill", afresh)
  _ = reader.put("unreadable_drill", :text(text))
}

fn is_drill(text: Str) -> Bool { json.try_decode<Drill>(text) is not none }
