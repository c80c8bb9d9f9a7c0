// Words, and the parts of them that an adult can tap.
import json { Json }
import unicode
import ./sounds { Sound }
import ./teams { is_well_divided }

// A word that's divided into sounds. Its letters are worked out from those sounds, so the two can't
// disagree. Other files can only make one through `Spelling.of`.
pub type Spelling { pub readonly sounds: List<Sound>, pub readonly is_name: Bool }

pub type Word = sounded(Spelling) | sight(Text)

pub Spelling is Json
pub Word is Json

// What's drawn under a part. A silent e is joined to its vowel by a line that runs under the
// letters between them.
pub type Mark = letter | team | vowel_before_e | silent_e | whole_word

// `place` says which of the word's sounds this is. A silent e shares the place of its vowel.
pub data Part { letters: Text, place: Int, mark: Mark }

// Returns none if there are no sounds, or if they cut through a team, as s.h.i.p does.
pub fn Spelling.of(sounds: [Sound], is_name: Bool = false) -> Spelling? {
  claim (result is not none) == is_well_divided(sounds)
  claim if result is some(spelling) { spelling.sounds == sounds and spelling.is_name == is_name }

  if is_well_divided(sounds) { Spelling { sounds: copy sounds, is_name } } else { none }
}

// Reads a word such as "sh.i.p", "c.a_e.k" or "S.a.m". Each piece is a Sound's name or letters.
pub fn Spelling.parse(divided: Str) -> Spelling? {
  lower = divided.lower_ascii()
  var sounds = List<Sound>()
  for piece in lower.split('.') {
    sounds.push(try (Sound.from_name(piece) else Sound.all.first_where(it => it.letters == piece)))
  }

  Spelling.of(sounds, is_name: lower != divided)
}

pub fn Spelling.text(self) -> Text {
  letters = written_parts(@sounds).map(part => part.letters).join("")
  if @is_name { capitalized(letters) } else { letters }
}

pub fn Word.text(self) -> Text {
  match self {
    :sounded(spelling) => spelling.text()
    :sight(text) => text
  }
}

// A sight word has none, since it isn't sounded out.
pub fn Word.sounds(self) -> List<Sound> {
  match self {
    :sounded(spelling) => spelling.sounds
    :sight(_) => []
  }
}

// The parts from left to right. A sight word is a single part.
pub fn Word.parts(self, is_capital: Bool = false) -> List<Part> {
  claim if self is :sounded(spelling) {
    is_same_but_for_capital(result, written_parts(spelling.sounds))
  }

  claim if self is :sight(text) {
    is_same_but_for_capital(result, [Part { letters: text, place: 0, mark: :whole_word }])
  }

  var parts = match self {
    :sounded(spelling) => written_parts(spelling.sounds)
    :sight(text) => [Part { letters: text, place: 0, mark: :whole_word }]
  }

  is_name = self is :sounded(spelling) and spelling.is_name
  if (is_capital or is_name) and edit parts.first() is some(first) {
    first.letters = capitalized(first.letters)
  }

  parts
}

spec fn is_same_but_for_capital(drawn: [Part], plain: [Part]) -> Bool {
  drawn.size == plain.size and every i, part in drawn {
    part.place == plain[i].place
      and part.mark == plain[i].mark
      and (part.letters == plain[i].letters
        or (i == 0 and part.letters == capitalized(plain[i].letters)))
  }
}

fn written_parts(sounds: [Sound]) -> List<Part> {
  // Each part is all the letters of one sound, or else that sound's silent e.
  claim every part in result { is_whole_sound(part, sounds) }

  // Every sound is there, once and in order.
  claim result.filter(part => part.mark != :silent_e).map(part => part.place)
    == range_list(0, sounds.size)

  // So is every silent e, just after the sound that follows its vowel.
  claim result.filter(part => part.mark == :silent_e).map(part => part.place)
    == range_list(0, sounds.size - 1).filter(place => sounds[place].has_silent_e())
  claim every i, part in result {
    if part.mark == :silent_e {
      part.letters == "e" and i >= 1 and result[i - 1].place == part.place + 1
    }
  }

  var parts = List<Part>()
  for place, sound in sounds {
    parts.push(Part { letters: sound.letters, place, mark: mark_of(sound) })
    if place > 0 and sounds[place - 1].has_silent_e() {
      parts.push(Part { letters: "e", place: place - 1, mark: :silent_e })
    }
  }

  parts
}

spec fn is_whole_sound(part: Part, sounds: [Sound]) -> Bool {
  sound = sounds.get(part.place) else return false
  if part.mark == :silent_e { sound.has_silent_e() } else { part.letters == sound.letters }
}

fn mark_of(sound: Sound) -> Mark {
  if sound.has_silent_e() { :vowel_before_e } else if sound.is_team() { :team } else { :letter }
}

pub fn capitalized(text: Str) -> Text {
  var result = ""
  for letter in text.chars {
    result += if result.is_empty() { unicode.upper("{letter}") } else { "{letter}" }
  }

  result
}
