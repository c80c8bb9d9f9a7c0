import test_tabs { BrowserTab, css, open_tab }
import ./helpers {
  enter, figures, first_row, heading, next, open_at, open_shop_pip, open_step, open_with, parts,
  row, skip_to, start_reading, tapped,
}

with test_tabs

test "with too few sounds, the adult is sent back to tick some" {
  tab = open_tab("/")
  open_step(tab, "Read")
  tab.click("Choose sounds")
  expect tab.is_visible("Which sounds have been taught?")
}

test "a team is tapped as one part, and a second tap takes that back" {
  tab = open_shop_pip()
  expect parts(tab) == ["Sh", "o", "p", "P", "i", "p"]
  expect tab.texts(css(".punctuation")) == [",", "!"]
  tab.click("Sh in shop")
  expect tapped(tab) == ["Sh"] and tab.texts(css(".tip")) == ["🚢 sh as in ship"]
  expect tab.is_visible("Practice sh")
  tab.click("Sh in shop")
  expect tapped(tab) == [] and tab.is_visible("Next")
}

test "a stumble leads to a chain, which is read a word at a time and stops when none fits" {
  tab = open_shop_pip()
  tab.click("Sh in shop")
  next(tab)
  expect heading(tab) == "Word chain for sh as in ship" and parts(tab) == ["sh", "o", "p"]
  expect tapped(tab) == [] and tab.texts(css(".links li")) == ["shop", "", ""]
  next(tab)
  expect parts(tab) == ["sh", "i", "p"] and tab.texts(css(".changed")) == ["i"]
  expect tab.texts(css(".caption")) == ["Change o to i."]
  tab.click("i in ship")
  next(tab)
  expect tab.texts(css(".links li")) == ["shop", "ship", "pip"]
  expect tab.texts(css(".links .missed")) == ["ship"]
  expect tab.texts(css(".caption"))
    == ["Change sh to p. No other word fits, so the chain stops here."]
  next(tab)
  expect heading(tab) == "Sentence 2 of 8"
}

test "two stumbles lead to two chains" {
  tab = open_shop_pip()
  for part in ["i in Pip", "Sh in shop"] { tab.click(part) }
  expect tab.is_visible("Practice sh and i")
  next(tab, times: 4)
  expect heading(tab) == "Word chain for i as in insect" and parts(tab) == ["P", "i", "p"]
}

test "a third misread sound gets no chain, but is still marked as shaky" {
  tab = open_at("Pat sat.")
  for part in ["P in Pat", "s in sat", "t in sat"] { tab.click(part) }
  tab.click("Practice p and s")
  expect heading(tab) == "Word chain for p as in pig" and parts(tab) == ["P", "a", "t"]
  tab.click("Skip")
  expect heading(tab) == "Word chain for s as in sun" and parts(tab) == ["s", "a", "t"]
  tab.click("Skip")
  expect heading(tab) == "Sentence 2 of 8"
  open_step(tab, "Sounds")
  expect tab.texts(css(".tile:has(.shaky) .letters")) == ["s", "t", "p"]
}

test "a silent e and its vowel are tapped together" {
  tab = open_with(["j as in jet", "o_e as in bone", "k as in key", "a_e as in cake"])
  tab.click("Start reading")
  expect parts(tab) == ["J", "o", "k", "e", "J", "a", "k", "e"]
  tab.click("silent e in Jake")
  expect tapped(tab) == ["a", "e"] and tab.is_visible("Practice a_e")
}

test "a misread sight word is said together, and has no chain" {
  tab = open_tab("/")
  tab.click("said")
  tab.type("Names", "Maya")
  enter(tab, "Other sight words", "again")
  tab.click("Start reading")
  tab.click("sight word said")
  expect tab.texts(css(".tip")) == ["Say “said” together. It's read whole."]
  next(tab)
  expect heading(tab) == "Sentence 2 of 8"
}

test "a double click moves on only once" {
  tab = open_shop_pip()
  tab.double_click("Next")
  expect heading(tab) == "Sentence 2 of 8"
}

test "Back returns to the card with its taps, and takes back its sticker" {
  tab = open_shop_pip()
  expect tab.is_disabled("Back")
  tab.click("o in shop")
  next(tab)
  expect tab.count(css(".earned")) == 1
  tab.click("Back")
  expect heading(tab) == "Sentence 1 of 8"
    and tapped(tab) == ["o"]
    and tab.count(css(".earned")) == 0
}

test "Back drops the card that it leaves, with its taps" {
  tab = open_at("Tap, Pat!")
  next(tab)
  skip_to(tab, "Pat sat.")
  tab.click("s in sat")
  open_step(tab, "Take home")
  expect figures(tab) == ["1", "3", "1"]
  open_step(tab, "Read")
  tab.click("Back")
  next(tab)
  expect heading(tab) == "Sentence 2 of 8" and tapped(tab) == []
  open_step(tab, "Take home")
  expect figures(tab) == ["1", "2", "0"]
}

test "Skip leaves a whole chain, and earns nothing for a sentence" {
  tab = open_shop_pip()
  tab.click("Skip")
  expect heading(tab) == "Sentence 1 of 8"
  tab.click("Sh in shop")
  next(tab)
  tab.click("Skip")
  expect heading(tab) == "Sentence 2 of 8"
}

test "unticking a sound midway takes its words away, and Back can't bring them again" {
  tab = open_shop_pip()
  tab.click("Sh in shop")
  next(tab)
  open_step(tab, "Sounds")
  for sound in ["sh as in ship", "h as in hat"] { tab.click(sound) }
  open_step(tab, "Read")
  expect parts(tab) == ["H", "o", "p", "P", "i", "p"] and tab.is_disabled("Back")
}

fn untick_m_after(sentence: Str, taps: [Str]) -> BrowserTab {
  tab = open_tab("/")
  tab.click("m as in map")
  start_reading(tab)
  skip_to(tab, sentence)
  for part in taps { tab.click(part) }
  open_step(tab, "Sounds")
  tab.click("m as in map")
  open_step(tab, "Read")
  tab
}

test "a stumble gets its chain, though unticking takes its sentence away" {
  tab = untick_m_after("Tap, Sam!", ["p in tap", "a in Sam"])
  expect heading(tab) == "Word chain for p as in pig" and parts(tab) == ["t", "a", "p"]
  next(tab, times: 5)
  expect heading(tab) == "Sentence 1 of 8"
  open_step(tab, "Take home")
  expect row(tab) == first_row and figures(tab) == ["0", "7", "2"]
  expect tab.texts(css(".earned")).join("") == ""
}

test "that chain begins with a tapped word that she can still sound out, if there is one" {
  tab = untick_m_after("Sam sat.", ["a in Sam", "a in sat"])
  expect heading(tab) == "Word chain for a as in apple" and parts(tab) == ["s", "a", "t"]
  tab.click("Skip")
  expect heading(tab) == "Sentence 1 of 8"
}

test "a stumble in only the word that's taken away has no chain" {
  expect heading(untick_m_after("Sam sat.", ["a in Sam"])) == "Sentence 1 of 8"
}

test "a chain that had stopped goes on, once a newly ticked sound makes a word fit" {
  tab = open_shop_pip()
  tab.click("p in shop")
  next(tab, times: 4)  // The chain is "shop", "ship", "pip" and "pop", in some order.
  tab.click(css(".part:last-of-type"))
  so_far = tab.texts(css(".links li"))
  expect so_far.size == 4 and tab.has_text(css(".caption"), "No other word fits")
  open_step(tab, "Sounds")
  tab.click("h as in hat")
  open_step(tab, "Read")
  expect not tab.has_text(css(".caption"), "No other word fits")
  expect tab.texts(css(".links li")) == so_far + ["", ""] and tapped(tab) == ["p"]
  next(tab, times: 2)
  expect tab.texts(css(".links li"))[4..].sorted() == ["hip", "hop"]
}

test "a chain goes another way, once a sound that one of its later words needs is unticked" {
  tab = open_shop_pip()
  tab.click("Sh in shop")
  next(tab, times: each(1, 2, 3))  // The chain is "shop", "ship" and "pip".
  open_step(tab, "Sounds")
  tab.click("i as in insect")
  open_step(tab, "Read")
  expect heading(tab) == "Word chain for sh as in ship" and parts(tab) == ["sh", "o", "p"]
  next(tab)
  expect tab.texts(css(".links li")) == ["shop", "pop"]
}

test "a reload keeps the place and the taps" {
  tab = open_shop_pip()
  tab.click("Sh in shop")
  next(tab, times: 2)
  tab.click("i in ship")
  tab.reload()
  expect parts(tab) == ["sh", "i", "p"] and tapped(tab) == ["i"]
}

test "two tabs share a session, and Back in one can't undo the other's work" {
  tab = open_shop_pip()
  other = open_tab("/")
  open_step(other, "Read")
  next(tab)
  other.click("o in shop")
  tab.click("i in Pip")
  expect tapped(tab) == ["o", "i"] and tapped(other) == ["o", "i"] and tab.is_disabled("Back")
}

test "eight sentences end the session, and the next begins with what was shaky" {
  tab = open_shop_pip()
  tab.click("i in Pip")
  tab.click("Skip")
  next(tab, times: 8)
  expect heading(tab) == "You read 8 sentences!" and tab.count(css(".earned")) == 8
  tab.click("Start a new session")
  expect heading(tab) == "Warm-up: shaky words from before" and parts(tab) == ["P", "i", "p"]
}
