// What's kept of a saved record that's damaged, or that breaks a rule.
import random
import test_tabs { css, open_tab }
import ./helpers {
  first_day, heading, next, open_shop_pip, open_step, parts, pick, reload_with, store_text,
  stored_drill, stored_roster, stored_text, ticked_shapes,
}
import ./known { Known }
import ./session { Session }

with test_tabs

test "a saved sentence that needs an untaught sound is never shown" {
  tab = open_shop_pip()
  expect tab.count(css(".stage")) == 1
  reload_with(tab, stored_text(tab).replace(`"o","sh"]`, `"o"]`))
  expect tab.count(css(".stage")) == 0 and tab.is_visible("Choose sounds")
}

test "a saved word that splits a team is never shown, though its letters are all taught" {
  tab = open_shop_pip()
  open_step(tab, "Sounds")
  for sound in ["s as in sun", "h as in hat"] { tab.click(sound) }
  open_step(tab, "Read")
  saved_text = stored_text(tab)
  (before, some(after)) = saved_text.cut_text(`{"sounded":{"sounds":[`) else panic("no word")
  first_word = tab.name_of(css(".stage .word:first-child")).lower_ascii()
  for (put_in, is_kept) in [(`"sh","o",`, true), (`"s","h","o",`, false)] {
    reload_with(tab, before + `{"sounded":{"sounds":[` + put_in + after)
    expect heading(tab) == "Sentence 1 of 8" and tab.count(css(".alert")) == 0
    expect parts(tab).join("").lower_ascii().starts_with("sho{first_word}") == is_kept
  }
}

test "one child's unreadable card erases nobody's record" {
  tab = open_shop_pip()
  var roster = stored_roster(tab)
  roster.add("Omar")
  damaged = json.encode(roster).replace(`["sh","o","p"]`, `["s","h","o","p"]`)
  expect damaged != json.encode(roster)
  reload_with(tab, damaged)
  open_step(tab, "Sounds")
  tab.click("s as in sun")
  expect stored_roster(tab).everyone().map(reader => (reader.name, reader.drill.known.sounds))
    == [("", [:p, :i, :o, :sh]), ("Omar", [:s])]
}

// Three children are each partway through a session, with a sentence on the screen.
fn busy_roster() -> Roster {
  var roster = Roster()
  for name in ["Ada", "Omar", "Zoë"] {
    roster.add(name)
    roster.change_drill(copy roster.current, drill => {
      var rng = random.new(name.size)
      drill.set_known(Known { sounds: [:s, :a, :t, :p], names: [name] }, edit rng)
      drill.start_first_session(first_day, edit rng)
      drill.advance(edit rng)
    })
  }

  roster.remove(1)
  roster
}

// The path of every value in `tree`.
fn paths_in(tree: json.Tree, path: [Text]) -> List<List<Text>> {
  var paths: List<List<Text>> = [path.list()]
  match tree {
    :list(items) => for i, item in items { paths.append(paths_in(item, path + ["{i}"])) }
    :object(fields) => for i, name in fields.names {
      paths.append(paths_in(fields.values[i], path + [name]))
    }
    else => {}
  }

  paths
}

test "damage anywhere in a child's drill costs no other child, and in a card costs only cards" {
  set_time_limit(120s)
  tab = open_shop_pip()
  whole = busy_roster()
  tree = json.parse(json.encode(whole)).tree()
  (place, id) = each((["current"].list(), 4), (["others", "1"].list(), 3))
  for path in paths_in(tree, []) {
    if not path.starts_with(place.map(step => Text(step)) + ["drill"]) { continue }
    var damaged = copy tree
    expect damaged.put_at(path.map(step => step[..]), json.parse("0.5").tree())
    store_text(tab, damaged.json())

    // The page saves all that it was able to read.
    pick(tab, "Ada")
    kept = stored_roster(tab).everyone()
    expect kept.map(reader => reader.name) == ["Ada", "Omar", "Zoë"]
    for i, reader in whole.everyone() {
      if reader.id != id { expect kept[i] == reader }
      if path.has("cards") {
        (was, now) = (reader.drill, kept[i].drill)
        expect (now.known, now.progress, now.session) == (was.known, was.progress, was.session)
      }
    }
  }
}

test "damage in the chain for home costs only that chain, and damage in a card doesn't cost it" {
  tab = open_shop_pip()
  tab.click("Sh in shop")
  next(tab, times: 4)  // That's the sentence, and then "shop", "ship" and "pip".
  tab.click("i in Pip")
  whole = stored_drill(tab)
  expect whole.session.chain_for_home(whole.known).size == 3 and whole.cards.size == 1

  (text, ship) = (json.encode(stored_roster(tab)), `["sh","i","p"]`)
  for (in_chain, is_card_damaged) in [
    (`["sh","i","p","h"]`, false),  // It's two sounds from "shop".
    (`["sh","ew","p"]`, false),     // There's no such sound.
    (`["sh","ew","p"]`, true),
    (ship, true),
  ] {
    step = if is_card_damaged { `"step":-1` } else { `"step":0` }
    damaged = text.replace(ship, in_chain).replace(`"step":0`, step)
    kept = (read_roster(damaged) else panic("nothing was kept")).current.drill
    clean_chain = if in_chain == ship { copy whole.session.clean_chain } else { none }
    expect kept.session == Session { ..whole.session, clean_chain }
    expect (kept.known, kept.progress) == (whole.known, whole.progress)
    expect kept.cards == if is_card_damaged { [] } else { whole.cards }
  }
}

test "a child whose own drill can't be read is told apart, and its text is kept" {
  tab = open_shop_pip()
  var roster = stored_roster(tab)
  roster.rename(1, "Ada")
  drill = json.encode(roster.current.drill).replace(`"o","sh"]`, `"o","ew"]`)
  roster.add("Omar")
  reload_with(tab, json.encode(roster).replace(`"o","sh"]`, `"o","ew"]`))
  expect tab.count(css(".alert")) == 0

  pick(tab, "Ada")
  tab.reload()
  expect tab.texts(css(".alert"))
    == ["What was saved for Ada couldn't be read, so this reader has started afresh."]
  open_step(tab, "Sounds")
  tab.click("s as in sun")
  expect tab.count(css(".alert")) == 0 and stored_roster(tab).current.unreadable_drill == drill
}

test "a child who starts afresh has no shape, and one who already had is still warned" {
  tab = open_tab("/")
  (roster, shapes) = each(
    (`{"current":{"id":1,"drill":{"known":{"sounds":["ew"]}}}}`, 0),
    (`{"current":{"id":1,"drill":{"known":{"sounds":[]}},"unreadable_drill":"0"}}`, 4),
    (`{oops`, 0),
  )
  reload_with(tab, roster)
  expect ticked_shapes(tab).size == shapes and tab.has_text(css(".alert"), "started afresh")
}

test "the page says so if what was saved can't be read" {
  tab = open_tab("/")
  expect tab.count(css(".alert")) == 0
  reload_with(tab, "\{oops")
  expect tab.has_text(css(".alert"), "couldn't be read")
  tab.click("s as in sun")
  expect tab.is_checked("s as in sun") and tab.count(css(".alert")) == 0
}
