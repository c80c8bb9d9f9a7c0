import test_tabs { BrowserTab, css, wait }
import ./helpers {
  enter, figures, has_no_row, heading, next, open_after_first_chain, open_shop_pip, open_step,
  open_with_every_shape,
}

with test_tabs

// A word is given with a space between its parts.
fn words_on_page(tab: BrowserTab) -> List<Text> { tab.texts(css(".words li")).sorted() }

fn read_a_full_session() -> BrowserTab {
  tab = open_with_every_shape()
  for label in ["Tick all up to here: More vowel teams", "the", "a", "Start reading"] {
    tab.click(label)
  }

  for _ in 0..6 {
    tab.click(css(".word:last-child .part:first-of-type"))
    tab.click("Skip")
  }

  next(tab, times: 8)
  tab.click("Make the take-home page")
  tab
}

test "there's no page until a word has been read without a stumble" {
  tab = open_shop_pip()
  tab.click("Sh in shop")
  tab.click("Stop early")
  expect heading(tab) == "Nothing to take home yet"
  tab.click("Go and read")
  expect heading(tab) == "Sentence 1 of 8"
}

test "the page has the secure words, and the shaky one with its missed sound marked" {
  tab = open_shop_pip()
  tab.click("Sh in shop")
  next(tab, times: 4)  // That's the sentence, and then "shop", "ship" and "pip".
  tab.click("Stop early")
  expect figures(tab) == ["1", "5", "1"]
  expect words_on_page(tab) == ["P i p", "p i p", "sh i p", "sh o p"]
  expect tab.texts(css(".words .shaky")) == ["sh o p"]
  expect tab.texts(css(".words .part.missed")) == ["sh"]
  expect tab.texts(css(".mix")) == ["The page has 3 secure words and 1 shaky one."]
  expect tab.texts(css(".to-watch")) == ["Sounds to watch: sh as in ship"]
  expect tab.texts(css(".earned")) == ["🛒"]

  // The only sentence that she can read has the shaky word in it.
  expect tab.count(css(".sentences li")) == 0
}

test "the sentences are made of secure words" {
  tab = open_shop_pip()
  next(tab)
  tab.click("Stop early")
  expect tab.texts(css(".sentences .line")) == ["Sh o p , P i p !"]
  expect figures(tab) == ["1", "2", "0"] and tab.count(css(".to-watch")) == 0
}

test "a tap on the last card counts, once, though Next was never pressed" {
  tab = open_shop_pip()
  next(tab)
  tab.click("i in Pip")
  for _ in 0..2 {
    open_step(tab, "Take home")
    expect figures(tab) == ["1", "3", "1"] and words_on_page(tab) == ["sh o p"]
    open_step(tab, "Read")
  }
}

test "a full session fills the page, which stays the same until it's shuffled" {
  tab = read_a_full_session()
  expect tab.texts(css(".mix")) == ["The page has 16 secure words and 4 shaky ones."]
  expect tab.count(css(".words li")) == 20 and tab.count(css(".shaky")) == 4
  expect tab.count(css(".sentences li")) == 4
  first = tab.texts(css(".words li"))
  tab.reload()
  expect tab.texts(css(".words li")) == first
  tab.click("Shuffle the page")
  expect tab.texts(css(".words li")) != first
  tab.click("Start a new session")
  expect heading(tab) == "Warm-up: shaky words from before" and tab.count(css(".word")) == 5
}

test "only the page is printed, and it fits one sheet of Letter" {
  set_time_limit(120s)
  tab = read_a_full_session()
  expect tab.is_visible("Print") and tab.is_visible(css("h1"))
  tab.set_printing(true)
  expect not tab.is_visible("Print") and not tab.is_visible(css("h1"))
  paper = tab.bounding_box(css(".paper"))

  // Inside the margins, Letter is 950 pixels high, and A4 is 687 wide.
  expect tab.bounding_box(css(".page")).height <= 950.0 and paper.width <= 687.0
}

test "a session that was ended by mistake comes back with Back" {
  tab = open_shop_pip()
  next(tab, times: 3)
  tab.click("Stop early")
  tab.click("Start a new session")
  expect heading(tab) == "Sentence 1 of 8"
  tab.click("Back")
  expect heading(tab) == "Sentence 4 of 8"
}

test "the sounds to watch are those of the shaky words that made it onto the page" {
  tab = open_shop_pip()
  next(tab)
  tab.click("Sh in shop")
  next(tab, times: 4)
  tab.click("i in Pip")
  tab.click("Stop early")

  // Only "ship" and "pip" are still secure, which is too few to carry a shaky word.
  expect words_on_page(tab) == ["p i p", "sh i p"] and tab.count(css(".to-watch")) == 0
}

test "a sound that's been unticked is still to be watched, if its word goes home by sight" {
  tab = open_after_first_chain()
  open_step(tab, "Sounds")
  enter(tab, "Other sight words", "tap pat sap")
  tab.click("p as in pig")
  open_step(tab, "Take home")
  expect words_on_page(tab) == ["a t", "pat", "s a t", "sap", "tap"]
  expect tab.texts(css(".words [data-mark=whole_word]")).sorted() == ["pat", "sap", "tap"]
  expect tab.texts(css(".paper .shaky")) == ["tap"] and tab.count(css(".missed")) == 0
  expect has_no_row(tab) and tab.texts(css(".to-watch")) == ["Sounds to watch: p as in pig"]
}

test "the page has the session's date, even when it's printed on a later day" {
  tab = open_shop_pip()  // A test's clock starts on the first of March.
  next(tab)
  wait(72h)
  tab.click("Stop early")
  expect tab.texts(css(".paper hgroup p")) == ["Mar 1, 2027"]
}
