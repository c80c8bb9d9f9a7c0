import test_tabs { BrowserTab, css, open_tab, wait }
import ./helpers {
  enter, enter_name, figures, first_row, first_sounds, heading, joined, next,
  open_after_first_chain, open_shop_pip, open_step, open_with, parts, pick, row, skip_to,
  start_reading, tapped,
}

with test_tabs

test "with too few sounds, the adult is sent back to tick some" {
  tab = open_tab("/")
  open_step(tab, "Read")
  tab.click("Choose sounds")
  expect tab.is_visible("Which sounds have been taught?")
}

test "a team is tapped as one part, and a second tap takes that back" {
  tab = open_shop_pip()
  expect parts(tab) == ["Sh", "o", "p", "P", "i", "p"]
  expect tab.texts(css(".punctuation")) == [",", "!"]
  tab.click("Sh in shop")
  expect tapped(tab) == ["Sh"] and tab.texts(css(".tip")) == ["🚢 sh as in ship"]
  expect tab.is_visible("Practice sh")
  tab.click("Sh in shop")
  expect tapped(tab) == [] and tab.is_visible("Next")
}

test "a stumble leads to a chain, which is read a word at a time and stops when none fits" {
  tab = open_shop_pip()
  tab.click("Sh in shop")
  next(tab)
  expect heading(tab) == "Word chain for sh as in ship" and parts(tab) == ["sh", "o", "p"]
  expect tapped(tab) == [] and tab.texts(css(".links li")) == ["shop", "", ""]
  next(tab)
  expect parts(tab) == ["sh", "i", "p"] and tab.texts(css(".changed")) == ["i"]
  expect tab.texts(css(".caption")) == ["Change o to i."]
  tab.click("i in ship")
  next(tab)
  expect tab.texts(css(".links li")) == ["shop", "ship", "pip"]
  expect tab.texts(css(".links .missed")) == ["ship"]
  expect tab.texts(css(".caption"))
    == ["Change sh to p. No other word fits, so the chain stops here."]
  next(tab)
  expect heading(tab) == "Sentence 2 of 8"
}

test "two stumbles lead to two chains" {
  tab = open_shop_pip()
  for part in ["i in Pip", "Sh in shop"] { tab.click(part) }
  expect tab.is_visible("Practice sh and i")
  next(tab, times: 4)
  expect heading(tab) == "Word chain for i as in insect" and parts(tab) == ["P", "i", "p"]
}

test "a silent e and its vowel are tapped together" {
  tab = open_with(["j as in jet", "o_e as in bone", "k as in key", "a_e as in cake"])
  tab.click("Start reading")
  expect parts(tab) == ["J", "o", "k", "e", "J", "a", "k", "e"]
  tab.click("silent e in Jake")
  expect tapped(tab) == ["a", "e"] and tab.is_visible("Practice a_e")
}

test "a misread sight word is said together, and has no chain" {
  tab = open_tab("/")
  tab.click("said")
  tab.type("Names", "Maya")
  enter(tab, "Other sight words", "again")
  tab.click("Start reading")
  tab.click("sight word said")
  expect tab.texts(css(".tip")) == ["Say “said” together. It's read whole."]
  next(tab)
  expect heading(tab) == "Sentence 2 of 8"
}

test "a double click moves on only once" {
  tab = open_shop_pip()
  tab.double_click("Next")
  expect heading(tab) == "Sentence 2 of 8"
}

test "Back returns to the card with its taps, and takes back its sticker" {
  tab = open_shop_pip()
  expect tab.is_disabled("Back")
  tab.click("o in shop")
  next(tab)
  expect tab.count(css(".earned")) == 1
  tab.click("Back")
  expect heading(tab) == "Sentence 1 of 8"
    and tapped(tab) == ["o"]
    and tab.count(css(".earned")) == 0
}

test "Skip leaves a whole chain, and earns nothing for a sentence" {
  tab = open_shop_pip()
  tab.click("Skip")
  expect heading(tab) == "Sentence 1 of 8"
  tab.click("Sh in shop")
  next(tab)
  tab.click("Skip")
  expect heading(tab) == "Sentence 2 of 8"
}

test "unticking a sound midway takes its words away, and Back can't bring them again" {
  tab = open_shop_pip()
  tab.click("Sh in shop")
  next(tab)
  open_step(tab, "Sounds")
  for sound in ["sh as in ship", "h as in hat"] { tab.click(sound) }
  open_step(tab, "Read")
  expect parts(tab) == ["H", "o", "p", "P", "i", "p"] and tab.is_disabled("Back")
}

fn untick_m_after(sentence: Str, taps: [Str]) -> BrowserTab {
  tab = open_tab("/")
  tab.click("m as in map")
  start_reading(tab)
  skip_to(tab, sentence)
  for part in taps { tab.click(part) }
  open_step(tab, "Sounds")
  tab.click("m as in map")
  open_step(tab, "Read")
  tab
}

test "a stumble gets its chain, though unticking takes its sentence away" {
  tab = untick_m_after("Tap, Sam!", ["p in tap", "a in Sam"])
  expect heading(tab) == "Word chain for p as in pig" and parts(tab) == ["t", "a", "p"]
  next(tab, times: 5)
  expect heading(tab) == "Sentence 1 of 8"
  open_step(tab, "Take home")
  expect row(tab) == first_row and figures(tab) == ["0", "7", "2"]
  expect tab.texts(css(".earned")).join("") == ""
}

test "that chain begins with a tapped word that she can still sound out, if there is one" {
  tab = untick_m_after("Sam sat.", ["a in Sam", "a in sat"])
  expect heading(tab) == "Word chain for a as in apple" and parts(tab) == ["s", "a", "t"]
  tab.click("Skip")
  expect heading(tab) == "Sentence 1 of 8"
}

test "a stumble in only the word that's taken away has no chain" {
  expect heading(untick_m_after("Sam sat.", ["a in Sam"])) == "Sentence 1 of 8"
}

test "a chain that had stopped goes on, once a newly ticked sound makes a word fit" {
  tab = open_shop_pip()
  tab.click("p in shop")
  next(tab, times: 4)  // The chain is "shop", "ship", "pip" and "pop", in some order.
  tab.click(css(".part:last-of-type"))
  so_far = tab.texts(css(".links li"))
  expect so_far.size == 4 and tab.has_text(css(".caption"), "No other word fits")
  open_step(tab, "Sounds")
  tab.click("h as in hat")
  open_step(tab, "Read")
  expect not tab.has_text(css(".caption"), "No other word fits")
  expect tab.texts(css(".links li")) == so_far + ["", ""] and tapped(tab) == ["p"]
  next(tab, times: 2)
  expect tab.texts(css(".links li"))[4..].sorted() == ["hip", "hop"]
}

test "a chain goes another way, once a sound that one of its later words needs is unticked" {
  tab = open_shop_pip()
  tab.click("Sh in shop")
  next(tab, times: each(1, 2, 3))  // The chain is "shop", "ship" and "pip".
  open_step(tab, "Sounds")
  tab.click("i as in insect")
  open_step(tab, "Read")
  expect heading(tab) == "Word chain for sh as in ship" and parts(tab) == ["sh", "o", "p"]
  next(tab)
  expect tab.texts(css(".links li")) == ["shop", "pop"]
}

test "a reload keeps the place and the taps" {
  tab = open_shop_pip()
  tab.click("Sh in shop")
  next(tab, times: 2)
  tab.click("i in ship")
  tab.reload()
  expect parts(tab) == ["sh", "i", "p"] and tapped(tab) == ["i"]
}

test "two tabs share a session, and Back in one can't undo the other's work" {
  tab = open_shop_pip()
  other = open_tab("/")
  open_step(other, "Read")
  next(tab)
  other.click("o in shop")
  tab.click("i in Pip")
  expect tapped(tab) == ["o", "i"] and tapped(other) == ["o", "i"] and tab.is_disabled("Back")
}

test "eight sentences end the session, and the next begins with what was shaky" {
  tab = open_shop_pip()
  tab.click("i in Pip")
  tab.click("Skip")
  next(tab, times: 8)
  expect heading(tab) == "You read 8 sentences!" and tab.count(css(".earned")) == 8
  tab.click("Start a new session")
  expect heading(tab) == "Warm-up: shaky words from before" and parts(tab) == ["P", "i", "p"]
}

test "coming back on another day starts a new session" {
  tab = open_shop_pip()
  next(tab, times: 2)
  open_step(tab, "Sounds")
  wait(48h)
  tab.click("Start reading")
  expect heading(tab) == "Sentence 1 of 8" and tab.is_disabled("Back")
}

test "a page that was left open offers a new session only if the day has changed" {
  tab = open_shop_pip()
  next(tab, times: 2)
  for (away, expected) in [(10m, "Sentence 3 of 8"), (48h, "The last session was on Mar 1, 2027")] {
    tab.hide()
    wait(away)
    tab.show()
    expect heading(tab) == expected
  }
}

test "a page that stayed in view overnight doesn't lose the new day's reading" {
  tab = open_shop_pip()
  next(tab, times: 2)
  wait(24h)
  next(tab)
  tab.click(start_today)
  next(tab, times: 2)
  before = heading(tab)
  open_step(tab, "Sounds")
  open_step(tab, "Read")
  expect heading(tab) == before
}

test "no press on a later day goes on with the old session, and its taps aren't lost" {
  (control, is_in_chain) = (each("#next", ".controls .ghost:nth-child(2)"), each(false, true))
  tab = open_shop_pip()
  next(tab)
  if is_in_chain {
    tab.click("o in shop")
    next(tab)
  }

  tab.click(css(".word:first-child .part:first-child"))
  wait(24h)
  tab.click(css(control))
  tab.click(start_today)
  expect heading(tab) == "Warm-up: shaky words from before" and parts(tab) == ["sh", "o", "p"]
  expect tab.count(css(".earned")) == 0 and tab.is_disabled("Back")
}

const start_today = "Start today's session"

fn has_button_for_a_card(tab: BrowserTab) -> Bool {
  tab.is_visible(start_today) and tab.count(css(".stage")) == 0
}

// A test's clock starts on the first of March.
fn page_date(tab: BrowserTab) -> List<Text> { tab.texts(css(".paper hgroup p")) }

fn expect_page_of_first_chain(tab: BrowserTab) {
  open_step(tab, "Take home")
  expect page_date(tab) == ["Mar 1, 2027"] and row(tab) == first_row
  expect figures(tab) == ["1", "7", "1"]
  expect tab.texts(css(".earned")).join("").char_count() == 1
}

test "her unprinted page outlasts a tab that was left on Read, a look at Read and a reload" {
  old_tab = open_after_first_chain()
  enter_name(old_tab, "Name this reader", "Ada")
  enter_name(old_tab, "Add a reader", "Ben")
  start_reading(old_tab)
  old_tab.hide()
  wait(24h)

  tab = open_tab("/")
  open_step(tab, each("Take home", "Read", "Sounds"))
  pick(tab, "Ada")
  expect_page_of_first_chain(tab)
  open_step(tab, "Read")
  tab.reload()
  expect_page_of_first_chain(tab)
  old_tab.show()
  expect has_button_for_a_card(old_tab)
  expect_page_of_first_chain(tab)
}

test "on a later day, one press starts today's session" {
  (step, button) = each(("Read", start_today), ("Sounds", "Start reading"))
  tab = open_after_first_chain()
  wait(24h)
  open_step(tab, "Read")
  expect has_button_for_a_card(tab) and tab.has_text(css(".notice"), "Mar 1, 2027")
  tab.click("See the take-home page")
  expect row(tab) == first_row

  open_step(tab, step)
  tab.click(button)
  expect heading(tab) == "Warm-up: shaky words from before" and parts(tab) == ["t", "a", "p"]
  open_step(tab, "Take home")
  expect page_date(tab) == ["Mar 2, 2027"] and row(tab) == "" and figures(tab) == ["0", "0", "0"]
}

test "on the same day, Start reading only goes on with her session" {
  tab = open_after_first_chain()
  open_step(tab, "Sounds")
  tab.click("Start reading")
  expect heading(tab) == "Sentence 2 of 8"
  expect_page_of_first_chain(tab)
}

test "a press on a card that stayed in view overnight only brings up the button" {
  tab = open_tab("/")
  start_reading(tab)
  skip_to(tab, "Tap, Pat!")
  next(tab)
  skip_to(tab, "Pat sat.")
  tab.click("s in sat")
  wait(24h)
  tab.click(each("P in Pat", "s in sat", "Practice s", "Skip", "Back"))
  expect has_button_for_a_card(tab)
  open_step(tab, "Take home")
  expect page_date(tab) == ["Mar 1, 2027"] and figures(tab) == ["1", "3", "1"]
  open_step(tab, "Read")
  tab.click(start_today)
  expect heading(tab) == "Warm-up: shaky words from before" and joined(tab, ".word") == ["sat"]
}

test "a double tap on a card that stayed in view overnight doesn't land on the button" {
  tab = open_after_first_chain()
  open_step(tab, "Read")
  wait(24h)
  tab.double_click(css(".word:last-child .part:first-child"))
  expect has_button_for_a_card(tab)
  expect_page_of_first_chain(tab)
}

test "Back after a new session on a later day gives back the earlier one's page" {
  tab = open_after_first_chain()
  wait(24h)
  for button in ["Start a new session", "Back"] { tab.click(button) }
  expect has_button_for_a_card(tab)
  expect_page_of_first_chain(tab)
}

test "a child who has never had a session starts at once" {
  tab = open_with(first_sounds)
  wait(24h)
  open_step(tab, "Read")
  expect heading(tab) == "Sentence 1 of 8" and not tab.is_visible(start_today)
}
