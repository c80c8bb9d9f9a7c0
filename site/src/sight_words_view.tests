import test_tabs { BrowserTab, css, open_tab }
import ./helpers { open_step, parts }

with test_tabs

fn enter(tab: BrowserTab, field: Str, text: Str) {
  tab.type(field, text)
  tab.press("enter")
}

test "a child's own name and words make a sentence" {
  tab = open_tab("/")
  tab.click("said")
  enter(tab, "Names", "maya")
  enter(tab, "Other sight words", "Because!")
  expect tab.texts(css(".sample .part")) == ["Because", "said", "Maya"]
  expect tab.is_visible("and 3 known by sight")
  tab.click(css(".word-list:first-child .chip-remove"))
  expect tab.count(css(".sample")) == 0 and tab.is_visible("and 2 known by sight")
}

test "a pasted list ticks the common words, and keeps the rest once each" {
  tab = open_tab("/")
  tab.paste("Other sight words", "The, again, was, AGAIN, 12, could")
  tab.press("enter")
  expect tab.is_checked("the") and tab.is_checked("was")
  expect tab.count(css(".chip")) == 2 and tab.is_visible("and 4 known by sight")
}

test "a word that's typed but not entered is kept when the adult moves on" {
  tab = open_tab("/")
  tab.type("Names", "Rex")
  tab.click("the")
  expect tab.is_visible("and 2 known by sight")
}

test "a sight word that can be sounded out is counted only there" {
  tab = open_tab("/")
  tab.click("see")
  expect tab.is_visible("and 1 known by sight")
  for label in ["s as in sun", "ee as in tree"] { tab.click(label) }
  expect tab.texts(css(".count")) == ["1 word to sound out"] and tab.is_visible("Add sight words")
}

test "unticking a sight word takes it off the card that's showing" {
  tab = open_tab("/")
  tab.click("said")
  enter(tab, "Names", "Maya")
  enter(tab, "Other sight words", "again")
  tab.click("Start reading")
  tab.click("sight word Maya")
  expect parts(tab) == ["Again", "said", "Maya"]
  open_step(tab, "Sounds")
  tab.click("said")
  open_step(tab, "Read")
  expect parts(tab) == [] and tab.is_visible("Choose sounds")
}
