import random
import ./sentence
import ./vocabulary { Vocabulary }

test "ticking a sound twice keeps it once, and unticking leaves the others" {
  var known = Known {}
  known.set_taught([:t, :s], true)
  known.set_taught([:s, :a], true)
  expect known.sounds == [:s, :a, :t]
  known.set_taught([:a, :p], false)
  expect known.sounds == [:s, :t]
}

test "typed sight words are tidied" {
  expect typed_sight_words("Said, WAS") == ["said", "was"]
  expect typed_sight_words("i i’m 'Don't!'") == ["I", "I'm", "Don't"]
  expect typed_sight_words("42 - ? ❤\u{fe0f}") == []
}

test "typing a common word ticks it, and replacing the other words leaves the ticks" {
  var known = Known { sight_words: ["the", "again"] }
  known.set_other_words(["Was because", "because", "the"])
  expect known.sight_words == ["the", "was", "because"]
  expect known.other_words() == ["because"]
}

test "typed names get a capital and keep their other letters" {
  var known = Known { names: ["Rex"] }
  known.set_names(["zoë; McKay", "Ann-Marie", "Zoë"])
  expect known.names == ["Zoë", "McKay", "Ann-Marie"]
}

test "a pasted word isn't cut into pieces that she doesn't know" {
  var known = Known {}
  known.set_names(["Noe\u{308}l", "प्रिया", "O‘Neil"])
  expect known.names == ["Noe\u{308}l", "प्रिया", "O'Neil"]
  expect typed_sight_words("be\u{ad}cause don‘t") == ["because", "don't"]
}

test "no accent, vowel sign or invisible hyphen or joiner ever parts a word" {
  for code in 0xa0..0x2100 {
    inside = Char.of(code) else continue
    if unicode.mark_category(inside) is none and code is not 0xad | 0x200c | 0x200d | 0x2060 {
      continue
    }

    is_dropped = code is 0xad | 0x2060
    expect words_in("ab{inside}cd, ef") == [if is_dropped { "abcd" } else { "ab{inside}cd" }, "ef"]
  }
}

// `capitals` has a bit for each letter.
fn with_capitals(word: Str, capitals: u8) -> Text {
  var typed = ""
  for i, letter in word.chars.list() {
    typed += if (capitals >> i) & 1 == 1 { unicode.upper("{letter}") } else { "{letter}" }
  }

  typed
}

test "however words are typed, each is listed once, and is shown as it's spelled" (
  typed: List<(u8, u8)>,
) {
  page_has = ["was", "cat", "dogs", "down", "pat"]
  words = page_has.list() + ["monday", "tv", "ipad", "sam", "élan", "o'clock"]
  var known = Known { sight_words: ["said"], names: ["Maya"] }
  var expected = Map<Text, Text>()
  for (pick, capitals) in typed.first_items(8) {
    word = words[pick % words.size]
    form = with_capitals(word, capitals)
    known.set_other_words(known.other_words() + [form])
    _ = expected.get_or_insert(word, if page_has.has(word) { Text(word) } else { form })
  }

  expect known.sight_words.sorted() == (expected.values() + ["said"]).sorted()

  // A sentence may give a capital to a word that has none, and makes no other change.
  var rng = random.new(1)
  for word, form in expected {
    // He's one of the bank's names, and isn't quoted.
    if form == word or form == "Sam" { continue }
    few = Vocabulary(known).only(other => other.text() is "said" | "Maya" or other.text() == form)
    expect sentence.compose(few, [], edit rng, _ => 1.0)?.text() == "“{form}!” said Maya."
  }
}

test "a word that's on her list keeps its form when it's typed again in another" {
  var known = Known { sight_words: ["monday", "TV"] }
  known.set_other_words(known.other_words() + ["Monday tv Mrs"])
  expect known.sight_words == ["monday", "TV", "Mrs"]
}

test "joined letters count as their plain ones, anywhere in any word or name" {
  (joined, plain) = each(
    ("\u{fb00}", "ff"),
    ("\u{fb01}", "fi"),
    ("\u{fb02}", "fl"),
    ("\u{fb03}", "ffi"),
    ("\u{fb04}", "ffl"),
    ("\u{fb05}", "st"),
    ("\u{fb06}", "st"),
  )
  others = ["monday", "TV", "iPad", "O'Keeffe", "Raffi", "waffle", "office", "Steffi-Ann", "FLuff"]
  for text in Set.of(bank.entries.map(entry => entry.word.text())).keys()
      + others.map(it => Text(it)) {
    if not text.contains(plain) { continue }
    var typed = Known {}, pasted = Known {}
    typed.set_other_words([text])
    typed.set_names([text])
    pasted.set_other_words([text.replace(plain, joined)])
    pasted.set_names([text.replace(plain, joined), text])
    expect pasted == typed
  }
}
