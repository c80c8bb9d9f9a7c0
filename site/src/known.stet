// What a child has been taught, and the one rule for whether she may be shown a word.
import json { Json }
import unicode
import ./bank
import ./shapes { WordShape, has_shape }
import ./sounds { Sound }
import ./word { Spelling, Word, capitalized }

// The child's list of sight words is in two parts, since only a name can be a sentence's subject.
pub data Known {
  sounds: List<Sound> = [],
  sight_words: List<Text> = [],
  names: List<Text> = [],
  // A child who was saved before there were shapes was given words of every shape, and keeps them.
  shapes: List<WordShape> = [:added_s, :end_blend, :start_blend, :two_syllables],
}

pub Known is Json

pub fn Known.can_read(self, word: Word) -> Bool {
  // A word that has even one untaught sound or shape is never offered for sounding out.
  claim if word is :sounded(spelling) {
    result
      == not ((any sound in spelling.sounds { not @sounds.has(sound) })
        or any shape: WordShape { has_shape(spelling.sounds, shape) and not @shapes.has(shape) })
  }

  claim if word is :sight(text) { result == (@sight_words + @names).has(text) }

  match word {
    :sounded(spelling) => spelling.sounds.all(sound => @sounds.has(sound))
      and WordShape.all.all(shape => @shapes.has(shape) or not has_shape(spelling.sounds, shape))
    :sight(text) => @knows_by_sight(text)
  }
}

// A record that has no shapes in it allows just the words that it did before there were any.
pub proof fn an_earlier_record_loses_no_word(sounds: List<Sound>, spelling: Spelling) {
  claim Known { sounds }.can_read(:sounded(spelling))
    == every sound in spelling.sounds { sounds.has(sound) }
}

pub fn Known.knows_by_sight(self, text: Text) -> Bool { @sight_words.has(text) or @names.has(text) }

pub fn Known.set_taught(edit self, sounds: [Sound], is_taught: Bool) {
  // Ticking a sound teaches that sound and no other.
  claim every sound: Sound {
    @sounds.has(sound) == if sounds.has(sound) { is_taught } else { (old @sounds).has(sound) }
  }

  claim self == Known { ..old self, sounds: @sounds }

  @sounds =
    Sound.all.filter(sound => if sounds.has(sound) { is_taught } else { @sounds.has(sound) })
}

pub fn Known.set_shape(edit self, shape: WordShape, is_taught: Bool) {
  claim every other: WordShape {
    @shapes.has(other) == if other == shape { is_taught } else { (old @shapes).has(other) }
  }

  claim self == Known { ..old self, shapes: @shapes }

  @shapes =
    WordShape.all.filter(other => if other == shape { is_taught } else { @shapes.has(other) })
}

pub fn Known.set_sight_word(edit self, text: Text, is_known: Bool) {
  claim every other: Text {
    @sight_words.has(other) == if other == text { is_known } else { (old @sight_words).has(other) }
  }

  claim self == Known { ..old self, sight_words: @sight_words }

  if is_known { @sight_words.push_unique(text) } else { @sight_words.retain(it => it != text) }
}

// Replaces the sight words that have no box to tick. Of two that differ only in capitals, the first
// stays.
pub fn Known.set_other_words(edit self, typed: [Text]) {
  claim self == Known { ..old self, sight_words: @sight_words }

  @sight_words.retain(text => common_sight_words.has(text))
  var listed = Set.of(@sight_words.map(text => unicode.lower(text)))
  for text in typed_sight_words(typed.join(" ")) {
    if listed.has(unicode.lower(text)) { continue }
    listed.add(unicode.lower(text))
    @sight_words.push(text)
  }
}

pub fn Known.other_words(self) -> List<Text> {
  @sight_words.filter(text => not common_sight_words.has(text))
}

pub fn Known.set_names(edit self, typed: [Text]) {
  claim self == Known { ..old self, names: @names }

  @names.clear()
  for text in words_in(typed.join(" ")) { @names.push_unique(capitalized(text)) }
}

// The sight words that are offered for ticking, with the most useful first.
pub const common_sight_words: List<Text> = [
  "the", "a", "I", "is", "and", "to", "my", "has", "see", "like", "said", "was", "look", "for",
  "you", "we", "he", "she", "me", "go", "no", "of", "are", "they", "have", "with", "do", "what",
  "where", "who", "here", "come", "there", "one", "two", "want", "put", "love", "into", "from",
  "little", "funny", "blue", "yellow",
]

// Tidies what an adult typed or pasted, so that "Said, WAS, TV" gives "said", "was" and "TV".
fn typed_sight_words(typed: Str) -> List<Text> { words_in(typed).map(text => as_spelled(text)) }

// The page only knows better than the adult if it has the word. The bank has each that has a box.
fn as_spelled(typed: Text) -> Text {
  small = unicode.lower(typed)
  if small == "i" or small.starts_with("i'") { return capitalized(small) }
  if bank.has(small) { small } else { typed }
}

const joiners = ascii_set("'-")

// A word is a run of letters, which may have an apostrophe or a hyphen inside it.
fn words_in(typed: Str) -> List<Text> {
  var spaced = "", is_letter = false
  for character in with_letters_apart(typed).replace("’", "'").replace("‘", "'").chars {
    if character is '\u{ad}' | '\u{2060}' { continue }  // These only say where a line may break.
    is_letter = unicode.is_letter(character) or (is_letter and adds_to_a_letter(character))
    spaced.push_char(if is_letter or character is '\'' | '-' { character } else { ' ' })
  }

  var words = List<Text>()
  for run in spaced.words() {
    word = run.trim_chars(joiners)
    if not word.is_empty() { words.push(word) }
  }

  words
}

// Text from a PDF may have ff, fi, fl, ffi, ffl or st as one character.
pub fn with_letters_apart(text: Str) -> Text {
  var apart = ""
  for letter in text.chars {
    apart += if letter is '\u{fb00}'..='\u{fb06}' { unicode.nfkc("{letter}") } else { "{letter}" }
  }

  apart
}

// An accent or a vowel sign may be a character of its own, and some scripts have invisible joiners.
fn adds_to_a_letter(character: Char) -> Bool {
  unicode.mark_category(character) is not none or character is '\u{200c}' | '\u{200d}'
}
