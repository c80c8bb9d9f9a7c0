fn sounds_of(text: Str) -> List<Sound>? {
  entries.first_where(entry => entry.word.text() == text)?.word.sounds()
}

test "an added s is said as the sound before it requires" {
  expect sounds_of("cats") == [:c, :a, :t, :s]
  expect sounds_of("dogs") == [:d, :o, :g, :s_bugs]
  expect sounds_of("waves") == [:w, :a_e, :v, :s_bugs]
}

test "no word gets an s that English wouldn't give it" {
  expect sounds_of(each("foxs", "fishs", "sheeps", "leafs", "mans", "chases")) is none
}

test "a word is divided the same way wherever it's listed" {
  var seen = Map<Text, Word>()
  for entry in entries {
    expect seen.get_or_insert(entry.word.text(), entry.word) == entry.word
  }
}

test "every sound is in at least three words" {
  sound = each(Sound.all)
  expect entries.count(entry => entry.word.sounds().has(sound)) >= 3
}

test "every word has a vowel, and a consonant stands before each silent e" {
  for entry in entries {
    :sounded(spelling) = entry.word else continue
    expect spelling.sounds.any(sound => sound.is_vowel())
    for place, sound in spelling.sounds {
      if sound.has_silent_e() { expect not spelling.sounds[place + 1].is_vowel() }
    }
  }
}

// These are the usual ways in which an English word looks simple and isn't, as "was", "ball",
// "cold", "kind", "cent" and "gem" do.
test "no word has letters that would change a plain sound" {
  traps: List<List<Sound>> = [
    [:a, :ll], [:a, :l, :k], [:a, :l, :t], [:o, :l, :d], [:w, :ar], [:w, :or_corn],
    [:w, :a, :s], [:w, :a, :sh], [:w, :a, :n], [:w, :a, :tch], [:c, :e], [:c, :i], [:c, :i_e],
    [:g, :e, :m], [:i, :l, :d], [:k, :i, :n, :d], [:f, :i, :n, :d], [:p, :u, :t], [:p, :u, :sh],
  ]

  for entry in entries {
    sounds = entry.word.sounds()
    for start in 0..sounds.size {
      expect not traps.any(trap => sounds[start..].starts_with(trap))
    }
  }
}
