// One thing to read, with the parts of it that the adult has tapped.
import json { Json }
import ./chain { Chain }
import ./known { Known }
import ./sentence { Sentence, Token }
import ./sounds { Sound }
import ./teams { is_well_divided }
import ./word { Spelling, Word }

// More chains than this after one sentence would wear a child out.
const max_troubles = 2

pub type Exercise = warm_up(List<Word>) | sentence(Sentence) | chain(Chain)

// A word's position on the card, and a sound's place in that word.
pub data Tap { position: Int, place: Int }

// A chain is read a word at a time, and `step` is the position of the word that's being read.
pub data Card { exercise: Exercise, taps: List<Tap> = [], step: Size = 0 }

pub Card is Json

// How one word went. A sight word can be misread without having any missed sounds.
pub data Reading { word: Word, is_misread: Bool, missed: List<Sound> }

pub data Trouble { word: Spelling, sound: Sound }

pub fn Exercise.is_readable(self, known: Known) -> Bool {
  match self {
    :warm_up(words) => words.all(word => known.can_read(word))
    :sentence(sentence) => sentence.tokens.all(token => known.can_read(token.word))
    :chain(chain) => chain.words.all(word => known.can_read(:sounded(word)))
  }
}

pub fn Exercise.keeps_teams_whole(self) -> Bool {
  match self {
    :warm_up(words) => words.all(word => has_whole_teams(word))
    :sentence(sentence) => sentence.tokens.all(token => has_whole_teams(token.word))
    :chain(chain) => chain.words.all(word => is_well_divided(word.sounds))
  }
}

fn has_whole_teams(word: Word) -> Bool {
  match word {
    :sounded(spelling) => is_well_divided(spelling.sounds)
    :sight(_) => true
  }
}

pub fn Card.tokens(self) -> List<Token> {
  claim every known: Known {
    if @exercise.is_readable(known) {
      every token in result { known.can_read(token.word) }
    }
  }

  match @exercise {
    :warm_up(words) => words.map(word => Token { word })
    :sentence(sentence) => sentence.tokens
    :chain(chain) => chain.words.map(word => Token { word: :sounded(word) })
  }
}

pub fn Card.is_being_read(self, position: Int) -> Bool {
  @exercise is not :chain(_) or position == @step
}

pub fn Card.has_more_steps(self) -> Bool {
  @exercise is :chain(chain) and @step + 1 < chain.words.size
}

// The chain that Next would finish, if it's worth sending home.
pub fn Card.finished_clean_chain(self) -> Chain? {
  :chain(links) = @exercise else return none
  if links.words.size >= 2 and not @has_more_steps() and @taps.is_empty() { links } else { none }
}

// What's left of the card for a child who knows only `known`. A chain that loses the word that's
// being read goes back to the last one that it keeps, which is read afresh.
pub fn Card.readable_part(self, known: Known) -> Card? {
  if @exercise.is_readable(known) { return self }

  :chain(links) = @exercise else return none
  part = try links.readable_part(known)
  last = part.words.size - 1
  if @step <= last { return Card { ..self, exercise: :chain(part) } }
  Card { exercise: :chain(part), taps: @taps.filter(tap => tap.position < last), step: last }
}

pub fn Card.tapped_places(self, position: Int) -> List<Int> {
  @taps.filter(tap => tap.position == position).map(tap => tap.place)
}

// A second tap on the same part takes the first one back.
pub fn Card.toggle(edit self, tap: Tap) {
  claim @exercise == old @exercise and @step == old @step
  claim every other: Tap {
    is_flipped = other == tap and @is_being_read(tap.position)
    @taps.has(other) == ((old @taps).has(other) != is_flipped)
  }

  if not @is_being_read(tap.position) { return }
  if @taps.has(tap) { @taps.retain(other => other != tap) } else { @taps.push(tap) }
}

// How the words that are being read have gone.
pub fn Card.readings(self) -> List<Reading> {
  claim every reading in result {
    any token in @tokens() { token.word == reading.word }
  }

  claim every position, token in @tokens() {
    if @is_being_read(position) { result.has(@reading_at(position, token.word)) }
  }

  claim every reading in result {
    any position, token in @tokens() {
      @is_being_read(position) and reading == @reading_at(position, token.word)
    }
  }

  var readings = List<Reading>()
  for position, token in @tokens() {
    if @is_being_read(position) { readings.push(@reading_at(position, token.word)) }
  }

  readings
}

fn Card.reading_at(self, position: Int, word: Word) -> Reading {
  // A word is misread just if it has a tap, and its missed sounds are just those that were tapped.
  claim result.word == word
  claim result.is_misread == any tap in @taps { tap.position == position }
  claim every place, sound in word.sounds() {
    if @taps.has(Tap { position, place }) { result.missed.has(sound) }
  }

  claim every missed in result.missed {
    any place, sound in word.sounds() { sound == missed and @taps.has(Tap { position, place }) }
  }

  var missed = List<Sound>()
  for place, sound in word.sounds() {
    if @taps.has(Tap { position, place }) { missed.push(sound) }
  }

  Reading { word, is_misread: @taps.any(tap => tap.position == position), missed }
}

// The sounds that get a chain after this card, each with the first word that it was missed in, of
// those that she can still sound out. A stumble in a chain doesn't start another, or a hard day
// would never end.
pub fn Card.troubles(self, known: Known) -> List<Trouble> {
  claim every trouble in result {
    known.can_read(:sounded(trouble.word))
      and any token in @tokens() { token.word == :sounded(trouble.word) }
  }

  claim if @exercise is :chain(_) { result.is_empty() }

  // Each is a sound that was missed in its word, and one is left out only to keep them to two.
  claim result.size <= 2
  claim every trouble in result {
    any reading in @readings() {
      reading.word == :sounded(trouble.word) and reading.missed.has(trouble.sound)
    }
  }

  claim if @exercise is not :chain(_) and result.size < 2 {
    every reading in @readings() {
      every sound in reading.missed {
        not known.can_read(reading.word) or any trouble in result { trouble.sound == sound }
      }
    }
  }

  if @exercise is :chain(_) { return [] }

  var troubles = List<Trouble>()
  for reading in @readings() {
    :sounded(word) = reading.word else continue
    if not known.can_read(reading.word) { continue }
    for sound in reading.missed {
      is_new = troubles.all(trouble => trouble.sound != sound)
      if is_new and troubles.size < max_troubles { troubles.push(Trouble { word, sound }) }
    }
  }

  troubles
}
