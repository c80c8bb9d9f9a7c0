import random
import ./sentence
import ./vocabulary { Vocabulary }

test "ticking a sound twice keeps it once, and unticking leaves the others" {
  var known = Known {}
  known.set_taught([:t, :s], true)
  known.set_taught([:s, :a], true)
  expect known.sounds == [:s, :a, :t]
  known.set_taught([:a, :p], false)
  expect known.sounds == [:s, :t]
}

test "typing a common word ticks it, and replacing the other words leaves the ticks" {
  var known = Known { sight_words: ["the", "again"] }
  known.set_other_words(["Was because", "because", "the"])
  expect known.sight_words == ["the", "was", "because"]
  expect known.other_words() == ["because"]
}

test "typed names get a capital and keep their other letters" {
  var known = Known { names: ["Rex"] }
  known.set_names(["zoë; McKay", "Ann-Marie", "Zoë"])
  expect known.names == ["Zoë", "McKay", "Ann-Marie"]
}

// `capitals` has a bit for each letter.
fn with_capitals(word: Str, capitals: u8) -> Text {
  var typed = ""
  for i, letter in word.chars.list() {
    typed += if (capitals >> i) & 1 == 1 { unicode.upper("{letter}") } else { "{letter}" }
  }

  typed
}

test "however words are typed, each is listed once, and is shown as it's spelled" (
  typed: List<(u8, u8)>,
) {
  page_has = ["was", "cat", "dogs", "down", "pat"]
  words = page_has.list() + ["monday", "tv", "ipad", "sam", "élan", "o'clock"]
  var known = Known { sight_words: ["said"], names: ["Maya"] }
  var expected = Map<Text, Text>()
  for (pick, capitals) in typed.first_items(8) {
    word = words[pick % words.size]
    form = with_capitals(word, capitals)
    known.set_other_words(known.other_words() + [form])
    _ = expected.get_or_insert(word, if page_has.has(word) { Text(word) } else { form })
  }

  expect known.sight_words.sorted() == (expected.values() + ["said"]).sorted()

  // A sentence may give a capital to a word that has none, and makes no other change.
  var rng = random.new(1)
  for word, form in expected {
    // He's one of the bank's names, and isn't quoted.
    if form == word or form == "Sam" { continue }
    few = Vocabulary(known).only(other => other.text() is "said" | "Maya" or other.text() == form)
    expect sentence.compose(few, [], edit rng, _ => 1.0)?.text() == "“{form}!” said Maya."
  }
}

test "a word that's on her list keeps its form when it's typed again in another" {
  var known = Known { sight_words: ["monday", "TV"] }
  known.set_other_words(known.other_words() + ["Monday tv Mrs"])
  expect known.sight_words == ["monday", "TV", "Mrs"]
}
