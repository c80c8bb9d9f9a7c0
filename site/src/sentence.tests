import ./common_words { common_sight_words }
import ./known { Known }
import ./shapes { WordShape }
import ./sounds { Sound }

const everything = Known { sounds: Sound.all, sight_words: common_sight_words + ["because"] }

fn sentences(known: Known, count: Int) -> List<Text> {
  vocabulary = Vocabulary(known)
  var rng = random.new(1), texts = List<Text>()
  for _ in 0..count {
    sentence = compose(vocabulary, texts, edit rng, _ => 1.0) else break
    texts.push(sentence.text())
  }

  texts
}

test "too few sounds give no sentence" {
  expect sentences(Known {}, 1) == []
  expect sentences(Known { sounds: [:s, :t, :p], sight_words: ["the"] }, 1) == []
}

test "four sounds give every sentence once before any comes again" {
  texts = sentences(Known { sounds: [:s, :a, :t, :p] }, 8)
  expect texts[..4].sorted() == ["Pat sat.", "Pat spat.", "Pat taps.", "Tap, Pat!"]
  expect texts[4..] == texts[..4]
}

test "there are new sentences at every later point in the course" {
  taught = each(5..=Sound.all.size)
  expect Set.of(sentences(Known { sounds: Sound.all[..taught].list() }, 8)).size == 8
}

test "there are new sentences all through the course for a child who has no shape" {
  known = Known { sounds: Sound.all[..each(5..=Sound.all.size)].list(), shapes: [] }
  expect Set.of(sentences(known, 8)).size == 8
}

test "a sentence is always found if she has the words for one, however other words are favored" {
  // Without sight words, the only article is "an", which few words can follow.
  whole = Vocabulary(
    each(everything, Known { sounds: Sound.all }, Known { sounds: Sound.all, shapes: [] })
  )
  all_words = whole.words()
  var rng = random.new(1)
  for _ in 0..150 {
    known_to_exist = compose(whole, [], edit rng, _ => 1.0) else panic("no sentence")
    needed = known_to_exist.tokens.map(token => token.word)
    others = rng.sample(all_words, rng.below(40)).filter(word => word.text()[0] is 'a'..='z')
    few = whole.only(word => needed.has(word) or others.has(word))
    found = compose(few, [], edit rng, word => if needed.has(word) { 0.1 } else { 20.0 })
    expect found is not none
  }
}

test "a comes before a consonant, and an before a vowel" {
  texts = sentences(Known { sounds: [:a, :n, :t, :s, :c], sight_words: ["a"] }, 30)
  expect texts.has("An ant sat.") and texts.has("A cat sat.")
  expect not texts.any(text => text.lower_ascii().contains("a ant") or text.contains("An cat"))
}

test "a child's own names and sight words get into sentences" {
  known = Known { sight_words: ["said", "because"], names: ["Maya"] }
  expect sentences(known, 1) == ["“Because!” said Maya."]
}

test "a word with more weight comes more often" {
  vocabulary = Vocabulary(Known { sounds: Sound.all[..12].list() })
  var rng = random.new(2), with_kim = 0
  for _ in 0..40 {
    sentence =
      compose(vocabulary, [], edit rng, word => if word.text() == "Kim" { 500.0 } else { 1.0 })
    if sentence?.text().contains("Kim") == true { with_kim += 1 }
  }

  expect with_kim >= 20
}

test "the text of a sentence has only her own words, at every point in the course" {
  known = Known { sounds: Sound.all[..each(4..=Sound.all.size)].list(), sight_words: ["the", "I"] }
  var hers = Set.of(["the", "i"].map(text => Text(text)))
  for entry in bank.entries {
    if entry.word is :sounded(word) and word.sounds.all(sound => known.sounds.has(sound)) {
      hers.add(word.text().lower_ascii())
    }
  }

  for text in sentences(known, 6) {
    for word in text.lower_ascii().words() {
      expect hers.has(word.bytes.filter(byte => byte is 'a'..='z').utf8_lossy())
    }
  }
}

test "every pattern can be filled from the bank" {
  vocabulary = Vocabulary(everything)
  available = wants_met_by(vocabulary)
  var rng = random.new(3)
  for pattern in patterns.all {
    ways = patterns.expand(pattern, available, edit rng)
    expect fill_first(ways, vocabulary, edit rng, _ => 1.0) is not none
  }
}

test "every sight word that can be ticked is used in some sentence" {
  vocabulary = Vocabulary(everything)
  var rng = random.new(4), unused = copy common_sight_words
  for _ in 0..400 {
    sentence =
      compose(vocabulary, [], edit rng, word => if unused.has(word.text()) { 50.0 } else { 1.0 })
    tokens = sentence?.tokens else []
    unused.retain(text => not tokens.any(token => token.word.text() == text))
  }

  expect unused == []
}

// A child with few sounds or many, any shapes, and sight words of every kind, who can read a way of
// quoting.
fn child_who_can_quote(edit rng: Rng) -> Known {
  taught = [0, 4, 6, 12, 26, Sound.all.size][rng.below(6)]
  var known = Known { sounds: Sound.all[..taught].list() }
  in_bank = rng.sample(bank.entries, rng.below(6)).map(entry => entry.word.text())
  in_no_bank = rng.sample([Text("because"), "Maya"], rng.below(2))
  quoting = ["said", "yells", "can spell"][rng.below(3)]
  speaker = ["Sam", "my cat", "an ant", "the king"][rng.below(4)]
  for text in rng.sample(common_sight_words, rng.below(6)) + in_bank + in_no_bank {
    known.set_sight_word(text, true)
  }

  for text in "{quoting} {speaker}".words() { known.set_sight_word(text, true) }
  known.names = rng.sample([Text("Maya"), "Pam", "I"], rng.below(2))
  known.shapes = rng.sample(WordShape.all, rng.below(5))
  known
}

// Composes until each of `words` has come up, and returns those that never did.
fn never_composed(words: [Text], known: Known, edit rng: Rng, attempts: Int = 3000) -> List<Text> {
  vocabulary = Vocabulary(known)
  var unseen = words.list()
  for _ in 0..attempts {
    if unseen.is_empty() { break }
    sentence =
      compose(vocabulary, [], edit rng, word => if unseen.has(word.text()) { 500.0 } else { 1.0 })
    tokens = sentence?.tokens else break
    unseen.retain(text => not tokens.any(token => token.word.text() == text))
  }

  unseen
}

test "once she can read a way of quoting, each word on her list comes up" (seed: u32) {
  set_time_limit(120s)
  var rng = random.new(seed)
  known = child_who_can_quote(edit rng)
  expect never_composed(known.sight_words + known.names, known, edit rng) == []
}

test "said is quoted itself, if it's all that she has to quote" {
  expect sentences(Known { sight_words: ["said"], names: ["Maya"] }, 1) == ["“Said!” said Maya."]
}

test "a word that's only for chains stays out of sentences unless it's on her list" {
  elsewhere = Set.of(bank.entries.filter(entry => entry.role != :link).map(entry => entry.word))
  (listed, expected) = each((List<Text>(), List<Text>()), (["down"], ["down"]))
  vocabulary = Vocabulary(Known { sounds: Sound.all, sight_words: listed })
  var rng = random.new(5), seen = List<Text>()
  for _ in 0..300 {
    sentence =
      compose(vocabulary, [], edit rng, word => if elsewhere.has(word) { 1.0 } else { 500.0 })
    for token in sentence?.tokens else [] {
      if not elsewhere.has(token.word) { seen.push_unique(token.word.text()) }
    }
  }

  expect seen == expected
}

test "if she can read any sentence, the words that wait are just those that never come up" (
  seed: u32,
) {
  set_time_limit(120s)
  var rng = random.new(seed), known = child_who_can_quote(edit rng)
  expect Vocabulary(known).waiting_words() == []

  known.sight_words.retain(text => text is not "said" | "yells" | "spell")
  listed = Set.of(known.sight_words + known.names).keys()
  waiting = Vocabulary(known).waiting_words()
  if sentences(known, 1).is_empty() {
    expect waiting == []
    return
  }

  expect never_composed(listed.filter(text => not waiting.has(text)), known, edit rng) == []
  expect never_composed(waiting, known, edit rng, attempts: 60) == waiting
}

test "a word that's typed both as a name and as a sight word is a name, and isn't quoted" {
  known = Known { sight_words: ["said", "Maya", "iPad"], names: ["Maya"] }
  expect Set.of(sentences(known, 4)).keys() == ["“iPad!” said Maya."]
}

test "nobody licks, or sniffs anything but food, however those words are favored" {
  vocabulary =
    Vocabulary(Known { sounds: Sound.all, sight_words: common_sight_words, names: ["Maya"] })
  favored = ["lick", "licks", "sniff", "sniffs", "Maya", "Pam", "stick", "milk"]
  var rng = random.new(6), texts = Set<Text>()
  for _ in 0..3000 {
    sentence =
      compose(vocabulary, [], edit rng, word => if favored.has(word.text()) { 5000.0 } else { 1.0 })
    texts.add(sentence?.text() else panic("no sentence"))
  }

  expect not texts.has("Sniff it, Maya!") and not texts.has("Maya can sniff my stick.")
  expect texts.keys()
      .filter(text => text.lower_ascii().words().list().any(word => word.starts_with("lick")))
    == []
  expect texts.has("Pam sniffs milk.")
}
