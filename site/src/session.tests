// When a session starts and ends, from one day to the next.
import random
import test_tabs { BrowserTab, css, open_tab, wait }
import ./drill { Drill }
import ./helpers {
  enter_name, figures, first_day, first_row, first_sounds, has_no_row, heading, joined,
  listed_words, next, open_after_first_chain, open_at, open_shop_pip, open_step, open_with, parts,
  pick, row, skip_to, start_reading, stored_drill, stored_roster,
}
import ./steps { Step }

with test_tabs

const start_today = "Start today's session"

fn has_button_for_a_card(tab: BrowserTab) -> Bool {
  tab.is_visible(start_today) and tab.count(css(".stage")) == 0
}

// A test's clock starts on the first of March.
fn page_date(tab: BrowserTab) -> List<Text> { tab.texts(css(".paper hgroup p")) }

fn sticker_count(tab: BrowserTab) -> Int { tab.texts(css(".earned")).join("").char_count() }

fn expect_page_of_first_chain(tab: BrowserTab) {
  open_step(tab, "Take home")
  expect page_date(tab) == ["Mar 1, 2027"] and row(tab) == first_row
  expect figures(tab) == ["1", "7", "1"] and sticker_count(tab) == 1
}

test "a child who has never had a session starts at once" {
  tab = open_with(first_sounds)
  wait(24h)
  open_step(tab, "Read")
  expect heading(tab) == "Sentence 1 of 8" and not tab.is_visible(start_today)
}

test "on the same day, Start reading only goes on with her session" {
  tab = open_after_first_chain()
  open_step(tab, "Sounds")
  tab.click("Start reading")
  expect heading(tab) == "Sentence 2 of 8"
  expect_page_of_first_chain(tab)
}

test "a new session at the same sitting makes a word secure that she missed minutes ago" {
  tab = open_after_first_chain()
  tab.click("Start a new session")
  expect heading(tab) == "Warm-up: shaky words from before" and joined(tab, ".word") == ["tap"]
  next(tab)
  open_step(tab, "Take home")
  expect listed_words(tab) == ["Pat", "at", "pat", "sap", "sat", "tap"]
  expect tab.count(css(".paper .shaky")) == 0 and tab.count(css(".to-watch")) == 0
  expect has_no_row(tab) and figures(tab) == ["0", "1", "0"]
}

test "on a later day, one press starts today's session" {
  (step, button) = each(("Read", start_today), ("Sounds", "Start reading"))
  tab = open_after_first_chain()
  wait(24h)
  open_step(tab, "Read")
  expect has_button_for_a_card(tab) and tab.has_text(css(".notice"), "Mar 1, 2027")
  tab.click("See the take-home page")
  expect row(tab) == first_row

  open_step(tab, step)
  tab.click(button)
  expect heading(tab) == "Warm-up: shaky words from before" and parts(tab) == ["t", "a", "p"]
  open_step(tab, "Take home")
  expect page_date(tab) == ["Mar 2, 2027"] and row(tab) == "" and figures(tab) == ["0", "0", "0"]
}

test "Start reading starts today's session, though Read was last seen on an earlier day" {
  tab = open_shop_pip()
  next(tab, times: 2)
  open_step(tab, "Sounds")
  wait(48h)
  tab.click("Start reading")
  expect heading(tab) == "Sentence 1 of 8" and tab.is_disabled("Back")
}

test "a page that was left open offers a new session only if the day has changed" {
  tab = open_shop_pip()
  next(tab, times: 2)
  for (away, expected) in [(10m, "Sentence 3 of 8"), (48h, "The last session was on Mar 1, 2027")] {
    tab.hide()
    wait(away)
    tab.show()
    expect heading(tab) == expected
  }
}

test "a finished session keeps its page on the next day, and the one after it begins afresh" {
  tab = open_at("Pat sat.")
  next(tab, times: 8)
  expect heading(tab) == "You read 8 sentences!"
  wait(24h)
  tab.reload()
  expect has_button_for_a_card(tab) and not tab.is_visible("You read 8 sentences!")
  open_step(tab, "Take home")
  expect page_date(tab) == ["Mar 1, 2027"] and figures(tab) == ["8", "16", "0"]
  expect sticker_count(tab) == 8
  open_step(tab, "Read")
  tab.click(start_today)
  expect heading(tab) == "Sentence 1 of 8" and tab.is_disabled("Back")
}

test "unticking on a later day doesn't end her session, and its chain doesn't follow into the next" {
  tab = open_with(["m as in map"])
  start_reading(tab)
  skip_to(tab, "Pat sat.")
  next(tab)
  skip_to(tab, "Tap, Sam!")
  tab.click("p in tap")
  wait(24h)
  open_step(tab, "Sounds")
  tab.click("m as in map")
  open_step(tab, "Read")
  expect has_button_for_a_card(tab)
  open_step(tab, "Take home")
  expect page_date(tab) == ["Mar 1, 2027"] and figures(tab) == ["1", "3", "1"]
  open_step(tab, "Read")
  tab.click(start_today)
  expect heading(tab) == "Warm-up: shaky words from before" and joined(tab, ".word") == ["tap"]
  next(tab)
  expect heading(tab) == "Sentence 1 of 8"
}

test "her unprinted page outlasts a tab that was left on Read, a look at Read and a reload" {
  old_tab = open_after_first_chain()
  enter_name(old_tab, "Name this reader", "Ada")
  enter_name(old_tab, "Add a reader", "Ben")
  start_reading(old_tab)
  old_tab.hide()
  wait(24h)

  tab = open_tab("/")
  open_step(tab, each("Take home", "Read", "Sounds"))
  pick(tab, "Ada")
  expect_page_of_first_chain(tab)
  open_step(tab, "Read")
  tab.reload()
  expect_page_of_first_chain(tab)
  old_tab.show()
  expect has_button_for_a_card(old_tab)
  expect_page_of_first_chain(tab)
}

test "a press on a card that stayed in view overnight only brings up the button" {
  is_in_chain = each(false, true)
  tab = open_at("Tap, Pat!")
  next(tab)
  skip_to(tab, "Pat sat.")
  tab.click("s in sat")
  if is_in_chain {
    next(tab)
    tab.click("a in sat")
  }

  wait(24h)
  (untapped, with_tap) =
    (css(".word:first-child .part:first-child"), css(".part[aria-pressed=true]"))
  tab.click(each(untapped, with_tap, css("#next"), "Skip", "Back"))
  expect has_button_for_a_card(tab)

  // The day before's taps still count.
  open_step(tab, "Take home")
  expect page_date(tab) == ["Mar 1, 2027"]
  expect figures(tab) == if is_in_chain { ["2", "5", "2"] } else { ["1", "3", "1"] }
  open_step(tab, "Read")
  tab.click(start_today)
  expect heading(tab) == "Warm-up: shaky words from before" and joined(tab, ".word") == ["sat"]
  expect tab.count(css(".earned")) == 0 and tab.is_disabled("Back")

  // The new day's reading isn't lost by leaving Read.
  wait(1s)  // A second Next that came sooner would be taken for a slip.
  next(tab, times: 2)
  open_step(tab, "Sounds")
  open_step(tab, "Read")
  expect heading(tab) == "Sentence 2 of 8"
}

test "a double tap on a card that stayed in view overnight doesn't land on the button" {
  tab = open_after_first_chain()
  open_step(tab, "Read")
  wait(24h)
  tab.double_click(css(".word:last-child .part:first-child"))
  expect has_button_for_a_card(tab)
  expect_page_of_first_chain(tab)
}

test "Back after a new session on a later day gives back the earlier one's page" {
  tab = open_after_first_chain()
  wait(24h)
  for button in ["Start a new session", "Back"] { tab.click(button) }
  expect has_button_for_a_card(tab)
  expect_page_of_first_chain(tab)
}

fn drills(tab: BrowserTab) -> List<Drill> {
  stored_roster(tab).everyone().map(reader => reader.drill)
}

test "in two tabs over several days, an earlier day's session lasts until a button ends it" {
  set_time_limit(120s)
  var rng = random.new(each(1..=4)), today = first_day
  tabs = [open_after_first_chain(), open_tab("/")]
  enter_name(tabs[1], "Add a reader", "Ben")
  start_reading(tabs[1])
  controls = [".stage .word:first-child .part:first-of-type", "#next"].map(it => css(it)).list()
    + ["Skip", "Back"]
  buttons = ["Start reading", "Start today's session", "Start a new session"]
  for _ in 0..120 {
    tab = tabs[rng.below(2)]
    var expected = drills(tab)
    child = stored_roster(tab).current.id - 1
    match rng.below(12) {
      0 => {
        wait(24h)
        today = today.plus_days(1) else panic("not a date")
      }
      1 => tab.reload()
      2 => {
        tab.hide()
        tab.show()
      }
      3 => pick(tab, ["Reader 1", "Ben"][rng.below(2)])
      4 | 5 => open_step(tab, "Read")
      6 => open_step(tab, Step.all[rng.below(3)].title)
      7 => {
        tab.click(buttons.first_where(button => tab.is_visible(button)) else continue)
        expected[child] = drills(tab)[child]
        expect expected[child].session.day == today and not tab.is_visible("Start today's session")
      }
      else => {
        control = controls[rng.below(4)]
        if not tab.is_visible(control) or tab.is_disabled(control) { continue }
        tab.click(control)
        if expected[child].session.day == today { expected[child] = drills(tab)[child] }
      }
    }

    wait(1s)
    expect drills(tab) == expected

    // No tab offers to start a session that has already begun.
    if stored_drill(tab).session.day == today {
      expect not tabs.any(other => other.is_visible("Start today's session"))
    }
  }
}
