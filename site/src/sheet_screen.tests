import random
import test_tabs { BrowserTab, css, open_tab, wait }
import ./chain { Chain }
import ./drill { Session }
import ./helpers {
  chain_of, expect_whole_page, figures, first_day, heading, next, open_shop_pip, open_step,
  open_with_every_shape, plant,
}
import ./known { Known, common_sight_words }
import ./progress { Progress }
import ./sounds { Sound }
import ./vocabulary { Vocabulary }

with test_tabs

// A word is given with a space between its parts.
fn words_on_page(tab: BrowserTab) -> List<Text> { tab.texts(css(".words li")).sorted() }

fn read_a_full_session() -> BrowserTab {
  tab = open_with_every_shape()
  for label in ["Tick all up to here: More vowel teams", "the", "a", "Start reading"] {
    tab.click(label)
  }

  for _ in 0..6 {
    tab.click(css(".word:last-child .part:first-of-type"))
    tab.click("Skip")
  }

  next(tab, times: 8)
  tab.click("Make the take-home page")
  tab
}

test "there's no page until a word has been read without a stumble" {
  tab = open_shop_pip()
  tab.click("Sh in shop")
  tab.click("Stop early")
  expect heading(tab) == "Nothing to take home yet"
  tab.click("Go and read")
  expect heading(tab) == "Sentence 1 of 8"
}

test "the page has the secure words, and the shaky one with its missed sound marked" {
  tab = open_shop_pip()
  tab.click("Sh in shop")
  next(tab, times: 4)  // That's the sentence, and then "shop", "ship" and "pip".
  tab.click("Stop early")
  expect figures(tab) == ["1", "5", "1"]
  expect words_on_page(tab) == ["P i p", "p i p", "sh i p", "sh o p"]
  expect tab.texts(css(".words .shaky")) == ["sh o p"]
  expect tab.texts(css(".words .part.missed")) == ["sh"]
  expect tab.texts(css(".mix")) == ["The page has 3 secure words and 1 shaky one."]
  expect tab.texts(css(".to-watch")) == ["Sounds to watch: sh as in ship"]
  expect tab.texts(css(".earned")) == ["🛒"]

  // The only sentence that she can read has the shaky word in it.
  expect tab.count(css(".sentences li")) == 0
}

test "the sentences are made of secure words" {
  tab = open_shop_pip()
  next(tab)
  tab.click("Stop early")
  expect tab.texts(css(".sentences .line")) == ["Sh o p , P i p !"]
  expect figures(tab) == ["1", "2", "0"] and tab.count(css(".to-watch")) == 0
}

test "a tap on the last card counts, once, though Next was never pressed" {
  tab = open_shop_pip()
  next(tab)
  tab.click("i in Pip")
  for _ in 0..2 {
    open_step(tab, "Take home")
    expect figures(tab) == ["1", "3", "1"] and words_on_page(tab) == ["sh o p"]
    open_step(tab, "Read")
  }
}

test "a full session fills the page, which stays the same until it's shuffled" {
  tab = read_a_full_session()
  expect tab.texts(css(".mix")) == ["The page has 16 secure words and 4 shaky ones."]
  expect tab.count(css(".words li")) == 20 and tab.count(css(".shaky")) == 4
  expect tab.count(css(".sentences li")) == 4
  first = tab.texts(css(".words li"))
  tab.reload()
  expect tab.texts(css(".words li")) == first
  tab.click("Shuffle the page")
  expect tab.texts(css(".words li")) != first
  tab.click("Start a new session")
  expect heading(tab) == "Warm-up: shaky words from before" and tab.count(css(".word")) == 5
}

test "only the page is printed, and it fits one sheet of Letter" {
  set_time_limit(120s)
  tab = read_a_full_session()
  expect tab.is_visible("Print") and tab.is_visible(css("h1"))
  tab.set_printing(true)
  expect not tab.is_visible("Print") and not tab.is_visible(css("h1"))
  paper = tab.bounding_box(css(".paper"))

  // Inside the margins, Letter is 950 pixels high, and A4 is 687 wide.
  expect tab.bounding_box(css(".page")).height <= 950.0 and paper.width <= 687.0
}

test "a session that was ended by mistake comes back with Back" {
  tab = open_shop_pip()
  next(tab, times: 3)
  tab.click("Stop early")
  tab.click("Start a new session")
  expect heading(tab) == "Sentence 1 of 8"
  tab.click("Back")
  expect heading(tab) == "Sentence 4 of 8"
}

test "the sounds to watch are those of the shaky words that made it onto the page" {
  tab = open_shop_pip()
  next(tab)
  tab.click("Sh in shop")
  next(tab, times: 4)
  tab.click("i in Pip")
  tab.click("Stop early")

  // Only "ship" and "pip" are still secure, which is too few to carry a shaky word.
  expect words_on_page(tab) == ["p i p", "sh i p"] and tab.count(css(".to-watch")) == 0
}

test "the page has the session's date, even when it's printed on a later day" {
  tab = open_shop_pip()  // A test's clock starts on the first of March.
  next(tab)
  wait(72h)
  tab.click("Stop early")
  expect tab.texts(css(".paper hgroup p")) == ["Mar 1, 2027"]
}

// Her secure words are long, so that sentences wrap. She missed every sound of all the others.
fn open_crowded_page(
  name: Str,
  clean_chain: Chain? = none,
  names: List<Text> = ["Alexandria-Josephine"],
) -> BrowserTab {
  known = Known { sounds: Sound.all, sight_words: common_sight_words, names }

  var progress = Progress()
  for i, entry in Vocabulary(known).entries {
    if entry.word is :sight(_)
        or entry.role == :helper
        or (entry.word.text().size >= 6 and i % 3 == 0) {
      progress.note_right(entry.word)
    } else {
      progress.note_misread(entry.word, entry.word.sounds())
    }
  }

  session = Session { day: first_day, stickers: List.filled(8, Text("⭐")), clean_chain }
  tab = open_tab("/")
  plant(tab, known, progress: progress, session: session, name: name)
  open_step(tab, "Take home")
  tab
}

test "a crowded page names all four shapes in order, and still fits one sheet" {
  set_time_limit(120s)
  tab = open_crowded_page("Alexandria Wolfeschlegel")
  expect tab.texts(css(".shapes-to-watch"))
    == ["Shapes to watch: Added s, End blend, Start blend, Two syllables"]
  var tallest = 0.0
  for _ in 0..20 {
    tab.set_printing(true)
    tallest = max(tallest, tab.bounding_box(css(".sentences")).height)
    expect tab.bounding_box(css(".page")).height <= 950.0
    tab.set_printing(false)
    tab.click("Shuffle the page")
  }

  expect tallest > 260.0  // One of those pages had two sentences that wrapped.
}

fn long_chain() -> Chain {
  chain_of(:r, [
    "t.r.i.ck.s", "b.r.i.ck.s", "b.r.i.ck", "b.r.i.ng", "b.r.i.ng.s_bugs", "r.i.ng.s_bugs",
  ])
}

// A search of the bank found none wider, in DejaVu Sans.
fn widest_chain() -> Chain {
  chain_of(:m, ["ch.i.m.p.s", "ch.o.m.p.s", "ch.o.m.p", "ch.a.m.p", "c.a.m.p", "c.a.m.p.s"])
}

test "a crowded page still fits one sheet with a long chain, which takes one line" {
  set_time_limit(120s)
  tab = open_crowded_page(
    "Alexandria Wolfeschlegel",
    clean_chain: each(long_chain(), widest_chain()),
  )
  expect tab.count(css(".words li")) == 20 and tab.count(css(".sentences li")) == 4
  expect tab.count(css(".to-watch")) == 1
  expect tab.texts(css(".shapes-to-watch"))
    == ["Shapes to watch: Added s, End blend, Start blend, Two syllables"]
  var tallest = 0.0
  for _ in 0..10 {
    tab.set_printing(true)
    tallest = max(tallest, tab.bounding_box(css(".sentences")).height)
    links = tab.bounding_boxes(css(".chain .link"))
    expect links.size == 6 and links.all(box => box.y == links[0].y)
    expect tab.bounding_box(css(".page")).height <= 950.0
    tab.set_printing(false)
    tab.click("Shuffle the page")
  }

  expect tallest > 260.0  // One of those pages had two sentences that wrapped.
}

test "on a phone the chain wraps between its words, and none is cut off" {
  set_time_limit(120s)
  tab = open_crowded_page("Ada", clean_chain: each(long_chain(), widest_chain()))
  for width in [390, 320] {
    tab.resize(width, 740)
    (frame, links) = (tab.bounding_box(css(".chain")), tab.bounding_boxes(css(".chain .link")))
    expect links.size == 6 and links[5].y >= links[0].y + links[0].height
    expect links.all(box => box.x >= frame.x and box.x + box.width <= frame.x + frame.width)
    expect links.all(box => (box.height - links[0].height).abs() < 1.0)
    expect not tab.overflows_horizontally(css("html, .paper, .chain .link, .chain .word"))
  }
}

test "however many long names she has, each is whole, and a crowded page fits one sheet" {
  set_time_limit(240s)
  (letters, child) = each(
    ("abcdefghijklmnopqrstuvwxyz", "ALEXANDRIA WOLFESCHLEGEL"),
    ("mw", "Mmmmmmmmmmmmmmm Wwwwwwww"),
    ("WЩŒ", "WWWWWWWWWWWWWWW"),
  )
  var rng = random.new(1), names = List<Text>()
  choices = letters.chars.list()
  for _ in 0..400 {
    var name = "W"
    for _ in 0..14 - rng.below(2) * rng.below(9) {
      name.push_char(choices[rng.below(choices.size)])
    }

    names.push_unique(name)
  }

  tab = open_crowded_page(child, clean_chain: each(none, some(widest_chain())), names: names)
  for _ in 0..8 {
    expect tab.count(css(".words li")) == 20 and tab.count(css(".sentences li")) == 4
    expect_whole_page(tab)
    tab.click("Shuffle the page")
  }
}
