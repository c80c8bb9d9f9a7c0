import ./common_words { common_sight_words }
import ./shapes { WordShape }
import ./sounds { Group, Sound }

fn texts(known: Known) -> List<Text> { Vocabulary(known).words().map(word => word.text()).sorted() }

test "a child who has been taught nothing has no words" { expect texts(Known {}) == [] }

test "four sounds give just the words that are made of them" {
  expect texts(Known { sounds: [:s, :a, :t, :p] })
    == ["Pat", "at", "past", "pat", "pats", "sap", "sat", "spat", "tap", "taps"]
}

test "knowing s and h is not knowing sh" {
  expect not texts(Known { sounds: [:s, :h, :i, :p] }).has("ship")
  expect texts(Known { sounds: [:sh, :i, :p] }) == ["Pip", "pip", "ship"]
}

test "one way of saying some letters doesn't bring the other" {
  words = texts(Known { sounds: [:b, :k, :t, :oo] })
  expect words.has("boot") and not words.has("book")
}

test "a sight word is sounded out once its sounds have been taught" {
  by_sight = Vocabulary(Known { sight_words: ["see"] })
  expect by_sight.words() == [:sight("see")]
  by_sound = Vocabulary(Known { sounds: [:s, :ee], sight_words: ["see"] })
  expect by_sound.words().map(word => word.sounds()) == [[:s, :ee]]
}

test "words from outside the bank are names or are quoted" {
  vocabulary = Vocabulary(Known { sight_words: ["because"], names: ["Maya", "Sam"] })
  expect vocabulary.entries.map(entry => (entry.word.text(), entry.role))
    == [("Sam", :name), ("Maya", :name), ("because", :quoted)]
}

test "the bank has every sight word that's offered for ticking" {
  expect common_sight_words.filter(text => not bank.has(text)) == []
}

test "a chain is offered every word of the bank but its names, however long" {
  offered = Set.of(Vocabulary(Known { sounds: Sound.all }).spellings().map(word => word.text()))
  expect ["ax", "stamp", "pumpkins"].all(text => offered.has(text)) and not offered.has("Pat")
  for entry in bank.entries {
    expect offered.has(entry.word.text()) == (entry.word is :sounded(_) and entry.role != :name)
  }
}

test "each sight word and name is offered once, and no others are" (picks: List<u8>) {
  choices = ["the", "see", "cat", "I", "Sam", "Maya", "because", "sam", "Cat"]
  chosen = picks.map(pick => Text(choices[pick % choices.size]))
  known = Known {
    sight_words: chosen[..chosen.size / 2].list(),
    names: chosen[chosen.size / 2..].list(),
  }

  expect texts(known) == choices.filter(text => chosen.has(text)).map(text => Text(text)).sorted()
}

test "a word needs every one of its shapes, and so does a name" {
  sounds = Group.first.sounds()
  plain = texts(Known { sounds, shapes: [] })
  expect plain.size == 23 and texts(Known { sounds }).size == 39
  for (shapes, more) in [
    ([WordShape.added_s].list(), "naps pats sits taps tips"),
    ([WordShape.end_blend].list(), "ant pant past"),
    ([WordShape.start_blend].list(), "Stan snap snip span spat spin"),
  ] {
    expect texts(Known { sounds, shapes }).filter(text => not plain.has(text)).join(" ") == more
  }

  expect texts(Known { sounds, shapes: [:added_s, :start_blend] }).has("snaps")
}

test "a listed word with an untaught shape is read whole, and isn't offered to chains" {
  known = Known { sounds: Sound.all, sight_words: ["and"], names: ["Stan"], shapes: [] }
  vocabulary = Vocabulary(known)
  expect vocabulary.words().filter(word => word.text() is "and" | "Stan")
    == [:sight("Stan"), :sight("and")]
  expect not vocabulary.spellings().any(word => word.text() == "and")
}
