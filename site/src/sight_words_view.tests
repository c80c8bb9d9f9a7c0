import test_tabs { BrowserTab, css, open_tab }
import ./helpers {
  enter, first_sounds, next, open_step, open_with, open_with_every_shape, parts, plant, skip_to,
  skip_to_word,
}

with test_tabs

test "a child's own name and words make a sentence" {
  tab = open_tab("/")
  tab.click("said")
  enter(tab, "Names", "maya")
  enter(tab, "Other sight words", "Because!")
  expect tab.texts(css(".sample .part")) == ["Because", "said", "Maya"]
  expect tab.is_visible("and 3 known by sight")
  tab.click(css(".word-list:first-child .chip-remove"))
  expect tab.count(css(".sample")) == 0 and tab.is_visible("and 2 known by sight")
}

test "a pasted list ticks the common words, and keeps the rest once each" {
  tab = open_tab("/")
  tab.paste("Other sight words", "The, again, was, AGAIN, 12, could")
  tab.press("enter")
  expect tab.is_checked("the") and tab.is_checked("was")
  expect tab.count(css(".chip")) == 2 and tab.is_visible("and 4 known by sight")
}

test "a word that's typed but not entered is kept when the adult moves on" {
  tab = open_tab("/")
  tab.type("Names", "Rex")
  tab.click("the")
  expect tab.is_visible("and 2 known by sight")
}

test "a sight word that can be sounded out is counted only there" {
  tab = open_tab("/")
  tab.click("see")
  expect tab.is_visible("and 1 known by sight")
  for label in ["s as in sun", "ee as in tree"] { tab.click(label) }
  expect tab.texts(css(".count")) == ["1 word to sound out"] and tab.is_visible("Add sight words")
}

test "unticking a sight word takes it off the card that's showing" {
  tab = open_tab("/")
  tab.click("said")
  enter(tab, "Names", "Maya")
  enter(tab, "Other sight words", "again")
  tab.click("Start reading")
  tab.click("sight word Maya")
  expect parts(tab) == ["Again", "said", "Maya"]
  open_step(tab, "Sounds")
  tab.click("said")
  open_step(tab, "Read")
  expect parts(tab) == [] and tab.is_visible("Choose sounds")
}

fn open_with_first_six(boxes: [Text], typed: Str) -> BrowserTab {
  tab = open_with_every_shape()
  tab.click("Tick all up to here: First sounds")
  for box in boxes { tab.click(box) }
  enter(tab, "Other sight words", typed)
  tab
}

// Skips through up to 300 sentences, and says whether it stopped at one that quotes `word`.
fn comes_to_quotation(tab: BrowserTab, word: Str) -> Bool {
  open_step(tab, "Read")
  for _ in 0..300 {
    if tab.texts(css(".stage .word[aria-label={word}]")).any(text => text.starts_with("“")) {
      return true
    }

    tab.click("Skip")
  }

  false
}

test "a sight word that no sentence has a place for is quoted whole, with a heart" {
  set_time_limit(120s)
  (boxes, typed, words) = each(
    ("said", "down, out, now, her", "down out now her"),
    ("said where of yellow", "cake, three", "where of yellow cake three"),
  )
  tab = open_with_first_six(boxes.words().list().map(box => Text(box)), typed)
  for word in words.words() {
    expect comes_to_quotation(tab, word)
    expect tab.texts(css(".stage [data-mark=whole_word]"))[0].lower_ascii() == word
  }
}

test "a word that's only for chains is quoted in its sounds, once it's on her list" {
  set_time_limit(120s)
  tab = open_with_every_shape()
  tab.click("Tick all up to here: More vowel teams")
  enter(tab, "Other sight words", "down")
  expect comes_to_quotation(tab, "down")
  expect tab.texts(css(".stage [aria-label=down] .part")) == ["D", "ow", "n"]
  expect tab.count(css(".stage [data-mark=whole_word]")) == 0
}

fn notice(tab: BrowserTab) -> List<Text> { tab.texts(css(".waiting")) }

test "a word that can't be quoted yet is named as waiting, until said is ticked" {
  set_time_limit(120s)
  tab = open_with_first_six([], "down")
  expect notice(tab) == ["“down” is waiting for a sentence. Ticking “said” lets it in."]
  open_step(tab, "Read")
  for _ in 0..40 {
    expect tab.count(css(".stage .word")) >= 2 and tab.count(css("[data-mark=whole_word]")) == 0
    tab.click("Skip")
  }

  open_step(tab, "Sounds")
  tab.click("said")
  expect notice(tab) == [] and comes_to_quotation(tab, "down")
}

test "the notice has every kind of word that's waiting, and none that has a place" {
  tab = open_with_first_six(["the", "of"], "cake, because, down")
  expect notice(tab)
    == ["“of”, “down”, and “because” are waiting for a sentence. Ticking “said” lets them in."]
}

test "nothing is said to be waiting until she can read a sentence" {
  tab = open_tab("/")
  enter(tab, "Other sight words", "down")
  expect notice(tab) == []
}

test "the notice asks for a name too, if her sentences have nobody to quote" {
  tab = open_tab("/")
  enter(tab, "Other sight words", "I want two pans down")
  expect notice(tab)
    == ["“down” is waiting for a sentence. Ticking “said” and adding a name lets it in."]
  tab.click("said")
  expect notice(tab)
    == ["“said” and “down” are waiting for a sentence. Adding a name lets them in."]
  enter(tab, "Names", "Maya")
  expect notice(tab) == []
}

fn chips_in(tab: BrowserTab, list: Str) -> List<Text> {
  tab.texts(css("{list} .chip")).map(chip => Text(chip.cut(' ').0))
}

fn names(tab: BrowserTab) -> List<Text> { chips_in(tab, ".word-list:first-child") }

fn other_words(tab: BrowserTab) -> List<Text> { chips_in(tab, ".word-list:last-child") }

test "a space or a period parts two names, a hyphen doesn't, and a digit is dropped" {
  tab = open_with(first_sounds)
  enter(tab, "Names", "Mary Jane, A.J., Mary-Jane")
  enter(tab, "Other sight words", "2nd")
  expect names(tab) == ["Mary", "Jane", "A", "J", "Mary-Jane"] and other_words(tab) == ["nd"]
}

test "a typed dad is read whole, while the bank's Dad is sounded out" {
  set_time_limit(120s)
  tab = open_with(first_sounds)
  for box in ["d as in dog", "said"] { tab.click(box) }
  enter(tab, "Other sight words", "dad")
  skip_to(tab, "Dad sat.")
  expect parts(tab) == ["D", "a", "d", "s", "a", "t"]
  skip_to(tab, "“Dad!” said Pat.")
  expect parts(tab) == ["Dad", "said", "P", "a", "t"]
  expect tab.texts(css(".stage [data-mark=whole_word]")) == ["Dad", "said"]
}

test "a typed word keeps its capitals, unless the page has it in small letters" {
  set_time_limit(120s)
  tab = open_with_first_six([], "Monday, Mrs, TV, Said, WAS, monday, i'm")
  for _ in 0..2 {
    expect other_words(tab) == ["Monday", "Mrs", "TV", "I'm"]
    expect tab.is_checked("said") and tab.is_checked("was")
    tab.reload()
  }

  expect comes_to_quotation(tab, "Monday")
  next(tab)
  open_step(tab, "Take home")
  expect tab.texts(css(".words li")).has("Monday")
}

test "pasted words that have joined letters are as if they had been typed" {
  set_time_limit(120s)
  tab = open_tab("/")
  for box in ["Tick all up to here: First sounds", "f as in fox", "said"] { tab.click(box) }
  for (field, pasted) in [("Other sight words", "ﬁrst ﬂy oﬀ ﬁn"), ("Names", "Soﬁa")] {
    tab.paste(field, pasted)
    tab.press("enter")
  }

  enter(tab, "Other sight words", "first")
  expect other_words(tab) == ["first", "fly", "off", "fin"]
  expect names(tab) == ["Sofia"]
  for (word, drawn) in [("first", "First"), ("fly", "Fly"), ("off", "Off")] {
    expect comes_to_quotation(tab, word)
    expect tab.texts(css(".stage [aria-label={word}]")) == ["“ {drawn} !”"]
  }

  skip_to_word(tab, "fin")
  expect tab.texts(css(".stage [aria-label=fin] .part")).join(" ").lower_ascii() == "f i n"
}

test "a saved word that has joined letters is respelled when it's typed again" {
  (word, name) = each(("first", "Sofia"), ("ﬁrst", "Soﬁa"))
  tab = open_tab("/")
  plant(tab, Known { sight_words: ["ﬁrst"], names: ["Soﬁa"] })
  expect tab.texts(css(".chip")) == ["Soﬁa ×", "ﬁrst ×"]
  enter(tab, "Other sight words", word)
  enter(tab, "Names", name)
  expect tab.texts(css(".chip")) == ["Sofia ×", "first ×"]
}
