import json
import test_tabs { BrowserTab, css, open_tab, wait }
import ./helpers {
  enter_name, first_day, next, open_after_first_chain, open_shop_pip, open_step, parts, pick,
  reload_with, start_reading, store_text, stored_drill, stored_roster, with_every_shape,
}
import ./steps { Step }

with test_tabs

// A tab that's frozen, or in the back/forward cache, misses what other tabs save.
fn save_unheard(tab: BrowserTab, roster: Roster) {
  tab.store(:local, "readers", json.encode(roster), is_heard: false)
}

test "Back, in a tab that missed a change of reader, doesn't give one child's record to another" {
  tab = open_shop_pip()
  next(tab)
  var roster = stored_roster(tab)
  roster.add("Omar")
  save_unheard(tab, roster)
  tab.click("Back")
  expect stored_drill(tab).known == Known { shapes: [] }
}

test "a press in a tab that has fallen behind changes no record, and the tab catches up" {
  set_time_limit(120s)
  (step, control) = each(
    ("Read", "Sh in shop"),
    ("Read", "Next"),
    ("Read", "Skip"),
    ("Read", "Back"),
    ("Sounds", "p as in pig"),
    ("Sounds", "the"),
    ("Take home", "Start a new session"),
  )
  tab = open_shop_pip()
  next(tab)
  open_step(tab, step)

  var roster = stored_roster(tab)
  is_another_child = each(true, false)
  if is_another_child { roster.add("Omar") }
  roster.change_drill(copy roster.current, drill => {
    var rng = random.new(1)
    drill.set_known(Known { sounds: [:s, :a, :t, :p] }, edit rng)
    drill.resume(first_day, edit rng)
  })

  save_unheard(tab, roster)

  tab.click(control)
  expect stored_roster(tab) == roster
  open_step(tab, "Read")
  expect tab.count(css(".word[aria-label=Pat]")) == 1 and tab.is_disabled("Back")
}

fn drills(tab: BrowserTab) -> List<Drill> {
  stored_roster(tab).everyone().map(reader => reader.drill)
}

test "in two tabs over several days, an earlier day's session lasts until a button ends it" {
  set_time_limit(120s)
  var rng = random.new(each(1..=4)), today = first_day
  tabs = [open_after_first_chain(), open_tab("/")]
  enter_name(tabs[1], "Add a reader", "Ben")
  start_reading(tabs[1])
  controls = [".stage .word:first-child .part:first-of-type", "#next"].map(it => css(it)).list()
    + ["Skip", "Back"]
  buttons = ["Start reading", "Start today's session", "Start a new session"]
  for _ in 0..120 {
    tab = tabs[rng.below(2)]
    var expected = drills(tab)
    child = stored_roster(tab).current.id - 1
    match rng.below(12) {
      0 => {
        wait(24h)
        today = today.plus_days(1) else panic("not a date")
      }
      1 => tab.reload()
      2 => {
        tab.hide()
        tab.show()
      }
      3 => pick(tab, ["Reader 1", "Ben"][rng.below(2)])
      4 | 5 => open_step(tab, "Read")
      6 => open_step(tab, Step.all[rng.below(3)].title)
      7 => {
        tab.click(buttons.first_where(button => tab.is_visible(button)) else continue)
        expected[child] = drills(tab)[child]
        expect expected[child].session.day == today and not tab.is_visible("Start today's session")
      }
      else => {
        control = controls[rng.below(4)]
        if not tab.is_visible(control) or tab.is_disabled(control) { continue }
        tab.click(control)
        if expected[child].session.day == today { expected[child] = drills(tab)[child] }
      }
    }

    wait(1s)
    expect drills(tab) == expected

    // No tab offers to start a session that has already begun.
    if stored_drill(tab).session.day == today {
      expect not tabs.any(other => other.is_visible("Start today's session"))
    }
  }
}

test "one child's unreadable card erases nobody's record" {
  tab = open_shop_pip()
  var roster = stored_roster(tab)
  roster.add("Omar")
  damaged = json.encode(roster).replace(`["sh","o","p"]`, `["s","h","o","p"]`)
  expect damaged != json.encode(roster)
  reload_with(tab, damaged)
  open_step(tab, "Sounds")
  tab.click("s as in sun")
  expect stored_roster(tab).everyone().map(reader => (reader.name, reader.drill.known.sounds))
    == [("", [:p, :i, :o, :sh]), ("Omar", [:s])]
}

// Three children are each partway through a session, with a sentence on the screen.
fn busy_roster() -> Roster {
  var roster = Roster()
  for name in ["Ada", "Omar", "Zoë"] {
    roster.add(name)
    roster.change_drill(copy roster.current, drill => {
      var rng = random.new(name.size)
      drill.set_known(Known { sounds: [:s, :a, :t, :p], names: [name] }, edit rng)
      drill.resume(first_day, edit rng)
      drill.advance(edit rng)
    })
  }

  roster.remove(1)
  roster
}

// The path of every value in `tree`.
fn paths_in(tree: json.Tree, path: [Text]) -> List<List<Text>> {
  var paths: List<List<Text>> = [path.list()]
  match tree {
    :list(items) => for i, item in items { paths.append(paths_in(item, path + ["{i}"])) }
    :object(fields) => for i, name in fields.names {
      paths.append(paths_in(fields.values[i], path + [name]))
    }
    else => {}
  }

  paths
}

test "damage anywhere in a child's drill costs no other child, and in a card costs only cards" {
  set_time_limit(120s)
  tab = open_shop_pip()
  whole = busy_roster()
  tree = json.parse(json.encode(whole)).tree()
  (place, id) = each((["current"].list(), 4), (["others", "1"].list(), 3))
  for path in paths_in(tree, []) {
    if not path.starts_with(place.map(step => Text(step)) + ["drill"]) { continue }
    var damaged = copy tree
    expect damaged.put_at(path.map(step => step[..]), json.parse("0.5").tree())
    store_text(tab, damaged.json())

    // The page saves all that it was able to read.
    pick(tab, "Ada")
    kept = stored_roster(tab).everyone()
    expect kept.map(reader => reader.name) == ["Ada", "Omar", "Zoë"]
    for i, reader in whole.everyone() {
      if reader.id != id { expect kept[i] == reader }
      if path.has("cards") {
        (was, now) = (reader.drill, kept[i].drill)
        expect (now.known, now.progress, now.session) == (was.known, was.progress, was.session)
      }
    }
  }
}

test "damage in the chain for home costs only that chain, and damage in a card doesn't cost it" {
  tab = open_shop_pip()
  tab.click("Sh in shop")
  next(tab, times: 4)  // That's the sentence, and then "shop", "ship" and "pip".
  tab.click("i in Pip")
  whole = stored_drill(tab)
  expect whole.chain_for_home().size == 3 and whole.cards.size == 1

  (text, ship) = (json.encode(stored_roster(tab)), `["sh","i","p"]`)
  for (in_chain, is_card_damaged) in [
    (`["sh","i","p","h"]`, false),  // It's two sounds from "shop".
    (`["sh","ew","p"]`, false),     // There's no such sound.
    (`["sh","ew","p"]`, true),
    (ship, true),
  ] {
    step = if is_card_damaged { `"step":-1` } else { `"step":0` }
    damaged = text.replace(ship, in_chain).replace(`"step":0`, step)
    kept = (read_roster(damaged) else panic("nothing was kept")).current.drill
    clean_chain = if in_chain == ship { copy whole.session.clean_chain } else { none }
    expect kept.session == drill.Session { ..whole.session, clean_chain }
    expect (kept.known, kept.progress) == (whole.known, whole.progress)
    expect kept.cards == if is_card_damaged { [] } else { whole.cards }
  }
}

test "a child whose own drill can't be read is told apart, and its text is kept" {
  tab = open_shop_pip()
  var roster = stored_roster(tab)
  roster.rename(1, "Ada")
  drill = json.encode(roster.current.drill).replace(`"o","sh"]`, `"o","ew"]`)
  roster.add("Omar")
  reload_with(tab, json.encode(roster).replace(`"o","sh"]`, `"o","ew"]`))
  expect tab.count(css(".alert")) == 0

  pick(tab, "Ada")
  tab.reload()
  expect tab.texts(css(".alert"))
    == ["What was saved for Ada couldn't be read, so this reader has started afresh."]
  open_step(tab, "Sounds")
  tab.click("s as in sun")
  expect tab.count(css(".alert")) == 0 and stored_roster(tab).current.unreadable_drill == drill
}

// This was saved while typed words lost their capitals, and sentences still had "lick".
const roster_before_capitals =
  `{"current":{"id":1,"name":"","drill":{"known":{"sounds":["s","t","i","l","ck"],`
    + `"sight_words":["said","monday","tv","I'm","down"],"names":["Maya"]},"progress":{"session":1,`
    + `"words":{"Maya":{"is_shaky":false,"session":1,"missed":[]},`
    + `"monday":{"is_shaky":false,"session":1,"missed":[]},`
    + `"lick":{"is_shaky":false,"session":1,"missed":[]},`
    + `"licks":{"is_shaky":false,"session":1,"missed":[]}}},`
    + `"session":{"day":"2027-03-01","stickers":["🍀"],"sentences_seen":["Lick it, Maya!"],`
    + `"words_read":18,"words_misread":0},"cards":[{"exercise":{"sentence":{"tokens":[`
    + `{"word":{"sight":"Maya"},"before":"","after":"","is_capital":true},`
    + `{"word":{"sounded":{"sounds":["s","i","t","s"],"is_name":false}},"before":"","after":".",`
    + `"is_capital":false}],"sticker":"💺"}},"taps":[],"step":0}]}},"others":[],"highest_removed_id":0}`

test "a record from before the sight words were mended opens with nothing lost" {
  tab = open_tab("/")
  reload_with(tab, roster_before_capitals)
  expect tab.texts(css(".chip")) == ["Maya ×", "monday ×", "tv ×", "I'm ×", "down ×"]
  open_step(tab, "Read")
  expect parts(tab) == ["Maya", "s", "i", "t", "s"]
  open_step(tab, "Take home")
  expect tab.texts(css(".words li")).sorted() == ["Maya", "l i ck", "l i ck s", "monday"]
  expect json.encode(stored_roster(tab)) == with_every_shape(roster_before_capitals)
}
