import ./common_words { common_sight_words }
import ./sounds { Group, Sound }
import ./vocabulary { Vocabulary }

fn list_of(words: Str) -> List<Text> { words.words().list().map(word => Text(word)) }

fn quoted(known: Known) -> List<Text> {
  entries = Vocabulary(known).entries.filter(entry => entry.role == :quoted)
  entries.map(entry => entry.word.text()).sorted()
}

test "a sight word is quoted just while she lacks the other words for its ordinary place" {
  (listed, expected) = each(
    ("said cake", "cake"),
    ("said cake the", ""),      // "Pat taps the cake."
    ("said yellow", "yellow"),  // "An yellow ant" won't do.
    ("said yellow a", ""),
    ("said where is my", ""),  // "Where is my tan pan?"
    ("said where my", "where"),
    ("said down the", "down"),
  )
  known = Known { sounds: Group.first.sounds(), sight_words: list_of(listed + " because") }
  expect quoted(known) == list_of(expected + " because").sorted()
}

test "the words around a quotation are only quoted if no other word is" {
  expect quoted(Known { sight_words: ["said", "down"], names: ["Maya"] }) == ["down"]
  expect quoted(Known { sight_words: ["said"], names: ["Maya"] }) == ["said"]
}

test "with every sound and every box, nothing needs quoting" {
  expect quoted(Known { sounds: Sound.all, sight_words: common_sight_words }) == []
}

// Every sentence that these slots can make, found by trying each word in each of them.
fn fillings(slots: [patterns.Slot], entries: [Entry]) -> List<List<Text>> {
  slot = slots.first() else return [[]]
  var found = List<List<Text>>()
  for rest in fillings(slots[1..], entries) {
    for entry in entries {
      text = entry.word.text()
      fits = match slot.want {
        :word(wanted) => text == wanted and entry.role is :helper | :article
        :role(role) if role != entry.role => false
        :role(:article) => text == "the" or (text == "an") == "aeiou".has(rest[0][0])
        :role(_) => not rest.has(text)
      }

      if fits { found.push([text] + rest) }
    }
  }

  found
}

test "a word is quoted just if trying every sentence finds it in none" (seed: u32) {
  var rng = random.new(seed)
  pool = list_of(
    "a an the my Pam ant ox cat elf cake jam pan mat yellow sad three pans ants pop nap naps sat "
      + "pat pats got can is in on and from it of has where down"
  )
  listed = rng.sample(pool, rng.below(14)) + ["said", "Sam", "because"]
  known = Known { sight_words: listed }
  ordinary = Vocabulary(known).entries
    .filter(entry => entry.role != :quoted or entry.word.text() == "because")
  wants = Set.of(ordinary.flat_map(entry => wants_met_by(entry)))
  var placed = Set<Text>()
  for slots in patterns.all.flat_map(pattern => patterns.expand(pattern, wants, edit rng)) {
    if slots.size > 7 { continue }
    for text in fillings(slots, ordinary).flat_map(words => words) { placed.add(text) }
  }

  expect quoted(known) == listed.filter(text => text == "because" or not placed.has(text)).sorted()
}
