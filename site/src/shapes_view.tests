import test_tabs { BrowserTab, css, open_tab, wait }
import ./card { Exercise }
import ./helpers {
  enter, first_sounds, heading, next, open_step, open_with, plant, shape_boxes, skip_to_word,
  sounded, stored_drill, ticked_shapes,
}

with test_tabs

const first_six = "Tick all up to here: First sounds"

fn box_figures(tab: BrowserTab) -> List<Text> { tab.texts(css(".shape small")) }

fn marked(tab: BrowserTab) -> List<Text> { tab.texts(css(".shape:has(.shaky) strong")) }

// The words in some part of the page, in small letters and with no punctuation.
fn words_drawn(tab: BrowserTab, within: Str) -> List<Text> {
  drawn = tab.texts(css("{within} .word"))
  drawn.map(text => text.lower_ascii().bytes.filter(byte => byte is 'a'..='z').utf8_lossy())
}

fn words_in_sentences(tab: BrowserTab, count: Int) -> Set<Text> {
  open_step(tab, "Read")
  var seen = Set<Text>()
  for _ in 0..count {
    for word in words_drawn(tab, ".stage") { seen.add(word) }
    tab.click("Skip")
  }

  open_step(tab, "Sounds")
  seen
}

test "a new child has no shape ticked, and each box ticks only itself" {
  tab = open_tab("/")
  expect tab.is_visible("Which word shapes have been taught?") and ticked_shapes(tab) == []
  for box in shape_boxes {
    tab.click(box)
    expect ticked_shapes(tab) == [box] and tab.is_visible("1 of 4 word shapes")
    tab.click(box)
  }
}

test "ticking and unticking whole groups of sounds leaves the shapes alone" {
  tab = open_with(["End blend", "Tick all up to here: More vowel teams"])
  expect ticked_shapes(tab) == ["End blend"]
  tab.click("Untick these: More vowel teams")
  expect ticked_shapes(tab) == ["End blend"]
}

test "sentences have only the shapes that are ticked" {
  set_time_limit(120s)
  tab = open_with([first_six])
  plain = words_in_sentences(tab, 60)
  expect plain.has("sat") and not ["stan", "ant", "naps"].any(word => plain.has(word))
  tab.click("Added s")
  with_s = words_in_sentences(tab, 60)
  expect with_s.has("naps") and not ["snaps", "ants"].any(word => with_s.has(word))
}

test "a chain stops when no word of her shapes fits" {
  tab = open_with(first_sounds)
  skip_to_word(tab, "tap")
  tab.click("p in tap")
  next(tab, times: 5)
  expect tab.texts(css(".links li")) == ["tap", "sap", "sat", "pat", "at"]
  expect tab.has_text(css(".caption"), "No other word fits")
}

test "a name with an unticked shape is read whole, until the shape is ticked" {
  tab = open_with([first_six])
  enter(tab, "Names", "Stan")
  skip_to_word(tab, "Stan")
  expect tab.texts(css(".stage [data-mark=whole_word]")) == ["Stan"]
  tab.click("sight word Stan")
  next(tab)
  expect heading(tab) == "Sentence 2 of 8"

  open_step(tab, "Sounds")
  tab.click("Start blend")
  skip_to_word(tab, "Stan")
  expect tab.texts(css(".stage [aria-label=Stan] .part")) == ["S", "t", "a", "n"]
  expect tab.count(css("[data-mark=whole_word]")) == 0
}

test "unticking a shape midway takes its words off the card, the warm-up and the take-home page" {
  set_time_limit(120s)
  is_unticked = each(true, false)
  tab = open_with([first_six, "Start blend", "Start reading"])
  next(tab, times: 4)  // The take-home page needs secure words to carry a shaky one.
  skip_to_word(tab, "spat")
  tab.click("p in spat")
  next(tab)
  expect words_drawn(tab, ".stage") == ["spat"]
  if is_unticked {
    open_step(tab, "Sounds")
    tab.click("Start blend")
    open_step(tab, "Read")
    expect heading(tab) == "Sentence 6 of 8" and tab.is_disabled("Back")
    expect not words_drawn(tab, ".stage").any(word => word.first_bytes(2) is "sp" | "st" | "sn")
  }

  wait(24h)
  tab.reload()
  tab.click("Start today's session")
  expect words_drawn(tab, ".stage").has("spat") == not is_unticked
  open_step(tab, "Take home")
  expect tab.is_visible("Print") and words_drawn(tab, ".paper").has("spat") == not is_unticked

  open_step(tab, "Sounds")
  if is_unticked { tab.click("Start blend") }
  expect box_figures(tab)[2].ends_with(" secure, 1 shaky")
}

test "yells and spell are ways of quoting only once their shapes are ticked" {
  set_time_limit(120s)
  (box, verb, other) = each(("Added s", "yells", "spell"), ("Start blend", "spell", "yells"))
  tab = open_with(["Tick all up to here: More vowel teams"])
  enter(tab, "Other sight words", "because")
  expect tab.texts(css(".waiting"))
    == ["“because” is waiting for a sentence. Ticking “said” lets it in."]
  tab.click(box)
  expect tab.count(css(".waiting")) == 0
  for _ in 0..4 {
    skip_to_word(tab, "because")
    expect words_drawn(tab, ".stage").has(verb) and not words_drawn(tab, ".stage").has(other)
    tab.click("Skip")
  }
}

test "the preview leads to the boxes and doesn't cover them, on a desktop or a phone" {
  set_time_limit(120s)
  tab = open_with([first_six])
  for width in [1280, 360] {
    tab.resize(width, 740)
    tab.click("0 of 4 word shapes")
    wait(2s)
    preview = tab.bounding_box(css(".preview"))
    for box in tab.bounding_boxes(css(".shape")) {
      expect box.y >= 0.0 and box.y + box.height <= 740.0
      expect box.x + box.width <= preview.x or box.y + box.height <= preview.y
    }
  }
}

test "an unticked box says how many more words it would give her" {
  tab = open_with([first_six])
  expect tab.texts(css(".count")) == ["23 words to sound out"]
  expect box_figures(tab) == ["5 more words", "3 more words", "6 more words", "0 more words"]
  tab.click("Added s")
  expect tab.texts(css(".count")) == ["28 words to sound out"]
  expect box_figures(tab) == ["0 secure, 0 shaky", "4 more words", "7 more words", "0 more words"]
  for box in shape_boxes[1..] { tab.click(box) }
  expect tab.texts(css(".count")) == ["39 words to sound out"]
}

// Puts a card of these words ahead of her, and leaves the rest of her drill as it is.
fn show_words(tab: BrowserTab, divided: [Str]) {
  open_step(tab, "Read")
  drill = stored_drill(tab)
  words = Exercise.warm_up(divided.map(word => sounded(word)))
  plant(tab, drill.known, showing: words, progress: drill.progress, session: drill.session)
}

test "a shape is marked, and sent home, while its shaky words outnumber the secure ones" {
  tab = open_with([first_six, "Added s", "Start blend"])
  show_words(tab, ["s.p.i.n", "s.p.a.t", "S.t.a.n", "s.n.a.p"])
  for part in ["p in spin", "p in spat"] { tab.click(part) }
  next(tab)
  open_step(tab, "Sounds")
  expect box_figures(tab)[2] == "2 secure, 2 shaky" and marked(tab) == []

  // This tap counts, though Next isn't pressed.
  show_words(tab, ["s.n.a.p.s"])
  tab.click("n in snaps")
  open_step(tab, "Sounds")
  expect box_figures(tab)
    == ["0 secure, 1 shaky", "4 more words", "2 secure, 3 shaky", "0 more words"]
  expect marked(tab) == ["Start blend"]
  open_step(tab, "Take home")
  expect tab.texts(css(".shapes-to-watch")) == ["Shapes to watch: Start blend"]

  open_step(tab, "Read")
  next(tab)
  show_words(tab, ["s.p.a.n"])
  next(tab)
  open_step(tab, "Sounds")
  expect box_figures(tab)[2] == "3 secure, 3 shaky" and marked(tab) == []
  open_step(tab, "Take home")
  expect tab.is_visible("Print") and tab.count(css(".shapes-to-watch")) == 0
}
