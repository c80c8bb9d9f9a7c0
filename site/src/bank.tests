import ./sounds { Sound }

fn sounds_of(text: Str) -> List<Sound>? {
  entries.first_where(entry => entry.word.text() == text)?.word.sounds()
}

test "every word that's written in words.txt is in the bank, under its heading" {
  var heading = "", listed = List<(Text, Text)>()
  for line in source.utf8_lossy().lines() {
    if line.starts_with("[") { heading = line.replace("[", "").replace("]", "") }
    if line.starts_with("[") or line.starts_with("#") { continue }
    for written in line.words() { listed.push((heading, written.cut('=').0.lower_ascii())) }
  }

  expect listed.size > 1000
    and listed == entries[..listed.size].map(entry => {
      divided = entry.word.sounds()
        .map(sound => if sound == :or_corn { "or" } else { sound.name })
        .join(".")
      (
        Text(entry.role.name),
        if entry.word is :sight(text) { "*{text.lower_ascii()}" } else { divided },
      )
    })
}

test "an added s is said as the sound before it requires" {
  expect sounds_of("cats") == [:c, :a, :t, :s]
  expect sounds_of("dogs") == [:d, :o, :g, :s_bugs]
  expect sounds_of("waves") == [:w, :a_e, :v, :s_bugs]
}

test "no word gets an s that English wouldn't give it" {
  expect sounds_of(each("foxs", "fishs", "sheeps", "leafs", "mans", "chases")) is none
}

test "a word is divided the same way wherever it's listed" {
  var seen = Map<Text, Word>()
  for entry in entries {
    expect seen.get_or_insert(entry.word.text(), entry.word) == entry.word
  }
}

test "every sound is in at least three words" {
  sound = each(Sound.all)
  expect entries.count(entry => entry.word.sounds().has(sound)) >= 3
}

test "every word has a vowel, and a consonant stands before each silent e" {
  for entry in entries {
    :sounded(spelling) = entry.word else continue
    expect spelling.sounds.any(sound => sound.is_vowel())
    for place, sound in spelling.sounds {
      if sound.has_silent_e() { expect not spelling.sounds[place + 1].is_vowel() }
    }
  }
}

// These are the usual ways in which an English word looks simple and isn't, as "was", "ball",
// "cold", "kind", "cent" and "gem" do.
test "no word has letters that would change a plain sound" {
  traps: List<List<Sound>> = [
    [:a, :ll], [:a, :l, :k], [:a, :l, :t], [:o, :l, :d], [:w, :ar], [:w, :or_corn],
    [:w, :a, :s], [:w, :a, :sh], [:w, :a, :n], [:w, :a, :tch], [:c, :e], [:c, :i], [:c, :i_e],
    [:g, :e, :m], [:i, :l, :d], [:k, :i, :n, :d], [:f, :i, :n, :d], [:p, :u, :t], [:p, :u, :sh],
  ]

  for entry in entries {
    sounds = entry.word.sounds()
    for start in 0..sounds.size {
      expect not traps.any(trap => sounds[start..].starts_with(trap))
    }
  }
}

// English's letter teams, longest first. They're written out by hand, and not taken from the code.
const english_teams = """
  eigh augh ough igh tch dge air ear eer oor oar our are ere ire ore ure
  sh ch th wh ph gh ck ng nk qu kn gn wr rh mb mn bt
  bb cc dd ff gg ll mm nn pp rr ss tt vv zz
  ai ay au aw ea ee ei eu ew ey ie oa oe oi oo ou ow oy ue ui uy ar er ir or ur
  """

// Divides a word as a teacher would, from its letters alone. So "shakes" gives sh, a_e, k and s.
fn divided_by_eye(text: Str) -> List<Text> {
  var pieces = List<Text>(), at = 0
  while at < text.size {
    piece = english_teams.words().list().first_where(team => text[at..].starts_with(team))
      else text[at..at + 1]
    at += piece.size
    count = pieces.size
    if piece == "e" and count >= 2 and pieces[count - 2] is "a" | "e" | "i" | "o" | "u" {
      pieces[count - 2] += "_e"
    } else {
      pieces.push(piece)
    }
  }

  pieces
}

test "every word is divided as a teacher would divide its letters" {
  for entry in entries {
    :sounded(spelling) = entry.word else continue
    expect spelling.sounds.map(sound => sound.label())
      == divided_by_eye(spelling.text().lower_ascii())
  }
}

// Every list of sounds that has these letters, if each e is sounded.
fn divisions_of(text: Str) -> List<List<Sound>> {
  if text.is_empty() { return [[]] }

  var divisions = List<List<Sound>>()
  for first in Sound.all {
    if first.has_silent_e() { continue }
    rest = text.strip_prefix(first.letters) else continue
    for others in divisions_of(rest) { divisions.push([first] + others) }
  }

  divisions
}

test "no word of the bank would be accepted with its letters divided any other way" {
  for entry in entries {
    :sounded(spelling) = entry.word else continue
    for sounds in divisions_of(spelling.text().lower_ascii()) {
      is_same = sounds.map(sound => sound.label()) == spelling.sounds.map(sound => sound.label())
      expect (Spelling.of(sounds) is not none) == is_same
    }
  }
}

test "a word is refused if its letters are there, but it isn't said with those sounds" {
  expect read_entry(each("c.a.n.d.y", "h.i", "l.e.g.s"), :link) is none
}

test "words that only look like those mistakes are accepted" {
  divided = each("l.e.g.s_bugs", "y.e.s", "b.u.s", "h.i.s_bugs", "ch.a_e.s", "c.a.n.y.o.n", "h.igh")
  expect read_entry(divided, :link) is not none
}

// These are written out by hand, and not taken from the code.
const short_vowels = ["a", "e", "i", "o", "u", "oo_book"]
const said_without_voice = ["p", "t", "c", "k", "ck", "f", "ff", "th", "nk"]
const said_with_voice = """
  b d g l ll m n ng r v w th_this ai ay ee ea igh oa ow_snow ar or_corn er ir ur oo ow ou oi oy aw
  """

fn is_accepted(pieces: [Text]) -> Bool { read_entry(pieces.join("."), :link) is not none }

// Every word of the bank, as the names of its sounds.
fn divided_words() -> List<List<Text>> {
  sounded = entries.filter(entry => entry.word is :sounded(_))
  sounded.map(entry => entry.word.sounds().map(sound => Text(sound.name)))
}

test "no word is accepted with the y of yum at its end, or before a consonant" {
  for pieces in divided_words() {
    expect not is_accepted(pieces + ["y"])
    for place, piece in pieces {
      if piece[0] is 'a' | 'e' | 'i' | 'o' | 'u' { continue }
      expect not is_accepted(pieces[..place] + ["y"] + pieces[place..])
    }
  }
}

test "no word is accepted with a short vowel at its end" {
  vowel = each(short_vowels)
  for pieces in divided_words() { expect not is_accepted(pieces + [Text(vowel)]) }
}

test "a word is accepted with the s that it would be said with, and not with the other" {
  for pieces in divided_words() {
    last = pieces[pieces.size - 1]
    is_voiced = said_with_voice.words().list().has(last)
    if not is_voiced and not said_without_voice.has(last) { continue }
    expect is_accepted(pieces + ["s_bugs"]) == is_voiced
    expect is_accepted(pieces + ["s"]) == not is_voiced
  }
}
