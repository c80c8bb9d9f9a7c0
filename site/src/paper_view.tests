// The chain on the take-home page.
import test_tabs { BrowserTab, css, open_tab }
import ./helpers {
  enter_name, figures, first_row, has_no_row, joined, listed_words, next, open_after_first_chain,
  open_step, pick, row, row_title, start_reading, stumble,
}

with test_tabs

fn dashed(tab: BrowserTab) -> List<Text> { joined(tab, ".chain .shaky") }

test "a chain that she read with no tap goes home, and the rest of the page is as it was" {
  tab = open_after_first_chain()
  expect row(tab) == first_row and dashed(tab) == ["tap"]
  expect tab.texts(css(".chain .missed")) == ["p"]
  expect tab.texts(css(".paper h3")) == [
    "Read the words",
    row_title,
    "Read the sentences, and color a star each time",
    "Draw the silliest thing that you read",
  ]
  expect listed_words(tab) == ["Pat", "at", "pat", "sap", "sat", "tap"]
  expect figures(tab) == ["1", "7", "1"]
  expect tab.texts(css(".mix")) == ["The page has 5 secure words and 1 shaky one."]
}

test "a later chain takes its place, though a tap was taken back, and Back undoes that" {
  tab = open_after_first_chain()
  stumble(tab, "Pat sat.", "s in sat")
  next(tab)
  for _ in 0..2 { tab.click("a in sap") }
  next(tab, times: 2)
  open_step(tab, "Take home")
  expect row(tab) == "sat → sap → tap" and dashed(tab) == ["sat", "tap"]

  open_step(tab, "Read")
  tab.click("Back")
  open_step(tab, "Take home")
  expect row(tab) == first_row and dashed(tab) == ["tap", "sat"]
}

test "a later chain with a tap left on it doesn't, but its stumble shows in the row" {
  tab = open_after_first_chain()
  stumble(tab, "Pat sat.", "s in sat")
  next(tab)
  tab.click("a in sap")
  next(tab, times: 2)
  open_step(tab, "Take home")
  expect row(tab) == first_row and dashed(tab) == ["tap", "sap", "sat"]
  expect tab.texts(css(".chain .missed")) == ["p", "a", "s"]

  // The list has room for only one of those, and the sounds to watch go by the list.
  expect tab.count(css(".words .shaky")) == 1 and not tab.has_text(css(".to-watch"), ",")
}

test "nor does one that's skipped, or left on its last word" {
  (words_read, is_skipped) = each((0, true), (2, true), (2, false))
  tab = open_after_first_chain()
  stumble(tab, "Pat sat.", "s in sat")
  next(tab, times: words_read)
  if is_skipped { tab.click("Skip") }
  tab.click("Stop early")
  expect row(tab) == first_row and dashed(tab) == ["tap", "sat"]
}

test "a tap on the showing card is drawn in the row, as it is in the list" {
  tab = open_after_first_chain()
  stumble(tab, "Pat sat.", "s in sat")
  next(tab)
  tab.click("a in sap")
  tab.click("Stop early")
  expect dashed(tab) == ["tap", "sap", "sat"]
}

test "a chain of one word doesn't go home, or take another's place" {
  has_earlier_chain = each(false, true)
  tab = if has_earlier_chain { open_after_first_chain() } else { open_tab("/") }
  if not has_earlier_chain { start_reading(tab) }
  open_step(tab, "Sounds")
  for sound in ["e as in egg", "d as in dog"] { tab.click(sound) }
  stumble(tab, "Ted sat.", "e in Ted")
  expect tab.texts(css(".links li")) == ["Ted"]
  next(tab)
  open_step(tab, "Take home")
  expect if has_earlier_chain { row(tab) == first_row } else { has_no_row(tab) }
}

test "the row is hers alone, and lasts until her next session" {
  tab = open_after_first_chain()
  tab.reload()
  expect row(tab) == first_row
  tab.click("Shuffle the page")
  expect row(tab) == first_row

  enter_name(tab, "Add a reader", "Ada")
  start_reading(tab)
  next(tab)
  open_step(tab, "Take home")
  expect has_no_row(tab)

  pick(tab, "Reader 1")
  open_step(tab, "Take home")
  expect row(tab) == first_row
  tab.click("Start a new session")
  open_step(tab, "Take home")
  expect has_no_row(tab)

  open_step(tab, "Read")
  tab.click("Back")
  open_step(tab, "Take home")
  expect row(tab) == first_row
}

test "the row never has a sound that's been unticked" {
  tab = open_after_first_chain()
  for is_taught in [false, true] {
    open_step(tab, "Sounds")
    tab.click("s as in sun")
    open_step(tab, "Take home")
    expect if is_taught { row(tab) == first_row } else { has_no_row(tab) }
  }
}
