import test_tabs { css, open_tab, wait }
import ./helpers { next, open_shop_pip, open_step, open_with_every_shape, stored_drill }

with test_tabs

test "the first sentence appears once there are sounds enough for one" {
  tab = open_with_every_shape()
  expect tab.texts(css(".count")) == ["0 words to sound out"]
  for label in ["a as in apple", "t as in tent"] { tab.click(label) }
  expect tab.texts(css(".count")) == ["1 word to sound out"] and tab.count(css(".sample")) == 0
  for label in ["s as in sun", "p as in pig"] { tab.click(label) }
  expect tab.texts(css(".count")) == ["10 words to sound out"]
  expect tab.texts(css(".sample .word")).any(word => word.starts_with("P a t"))
}

test "each box ticks its own sound, and no other" {
  set_time_limit(120s)
  tab = open_tab("/")
  for sound in Sound.all {
    tab.click(sound.description())
    expect stored_drill(tab).known.sounds == [sound]
    tab.click(sound.description())
  }
}

test "one button ticks everything up to a group, and then unticks just that group" {
  tab = open_tab("/")
  tab.click("Tick all up to here: Next sounds")
  expect tab.count(css(".tile :checked")) == 12
  tab.click("Untick these: Next sounds")
  expect tab.count(css(".tile :checked")) == 6 and tab.is_checked("n as in nut")
}

test "the ticks outlast a reload, and reach a second tab" {
  (tab, other) = (open_tab("/"), open_tab("/"))
  tab.click("oo as in book")
  tab.reload()
  expect tab.is_checked("oo as in book") and not tab.is_checked("oo as in moon")
  expect other.is_checked("oo as in book")
}

test "a sound that was tapped is flagged, until its word is read right in a later session" {
  tab = open_shop_pip()
  tab.click("o in shop")
  open_step(tab, "Sounds")
  expect tab.texts(css(".tile:has(.shaky) .letters")) == ["o"]
  wait(24h)
  tab.click("Start reading")
  next(tab)
  open_step(tab, "Sounds")
  expect tab.count(css(".shaky")) == 0
}

test "the preview can show another sentence" {
  tab = open_with_every_shape()
  tab.click("Tick all up to here: Letter teams")
  first = tab.texts(css(".sample"))
  tab.click("Show another")
  expect tab.texts(css(".sample")) != first
}
