// What a child has been taught, and the one rule for whether she may be shown a word.
import json { Json }
import unicode
import ./common_words { common_sight_words }
import ./shapes { WordShape, has_shape }
import ./sounds { Sound }
import ./typing { typed_names, typed_sight_words }
import ./word { Spelling, Word }

// The child's list of sight words is in two parts, since only a name can be a sentence's subject.
pub data Known {
  sounds: List<Sound> = [],
  sight_words: List<Text> = [],
  names: List<Text> = [],
  // A child who was saved before there were shapes was given words of every shape, and keeps them.
  shapes: List<WordShape> = [:added_s, :end_blend, :start_blend, :two_syllables],
}

pub Known is Json

// What a new child begins with. `Known {}` won't do, since it has every shape.
pub const nothing_ticked = Known { shapes: [] }

pub fn Known.can_read(self, word: Word) -> Bool {
  // A word that has even one untaught sound or shape is never offered for sounding out.
  claim if word is :sounded(spelling) {
    result
      == not ((any sound in spelling.sounds { not @sounds.has(sound) })
        or any shape: WordShape { has_shape(spelling.sounds, shape) and not @shapes.has(shape) })
  }

  claim if word is :sight(text) { result == (@sight_words + @names).has(text) }

  match word {
    :sounded(spelling) => spelling.sounds.all(sound => @sounds.has(sound))
      and WordShape.all.all(shape => @shapes.has(shape) or not has_shape(spelling.sounds, shape))
    :sight(text) => @knows_by_sight(text)
  }
}

// A record that has no shapes in it allows just the words that it did before there were any.
pub proof fn an_earlier_record_loses_no_word(sounds: List<Sound>, spelling: Spelling) {
  claim Known { sounds }.can_read(:sounded(spelling))
    == every sound in spelling.sounds { sounds.has(sound) }
}

pub fn Known.knows_by_sight(self, text: Text) -> Bool { @sight_words.has(text) or @names.has(text) }

pub fn Known.set_taught(edit self, sounds: [Sound], is_taught: Bool) {
  // Ticking a sound teaches that sound and no other.
  claim every sound: Sound {
    @sounds.has(sound) == if sounds.has(sound) { is_taught } else { (old @sounds).has(sound) }
  }

  claim self == Known { ..old self, sounds: @sounds }

  @sounds =
    Sound.all.filter(sound => if sounds.has(sound) { is_taught } else { @sounds.has(sound) })
}

pub fn Known.set_shape(edit self, shape: WordShape, is_taught: Bool) {
  claim every other: WordShape {
    @shapes.has(other) == if other == shape { is_taught } else { (old @shapes).has(other) }
  }

  claim self == Known { ..old self, shapes: @shapes }

  @shapes =
    WordShape.all.filter(other => if other == shape { is_taught } else { @shapes.has(other) })
}

pub fn Known.set_sight_word(edit self, text: Text, is_known: Bool) {
  claim every other: Text {
    @sight_words.has(other) == if other == text { is_known } else { (old @sight_words).has(other) }
  }

  claim self == Known { ..old self, sight_words: @sight_words }

  if is_known { @sight_words.push_unique(text) } else { @sight_words.retain(it => it != text) }
}

// Replaces the sight words that have no box to tick. Of two that differ only in capitals, the first
// stays.
pub fn Known.set_other_words(edit self, typed: [Text]) {
  claim self == Known { ..old self, sight_words: @sight_words }

  @sight_words.retain(text => common_sight_words.has(text))
  var listed = Set.of(@sight_words.map(text => unicode.lower(text)))
  for text in typed_sight_words(typed.join(" ")) {
    if listed.has(unicode.lower(text)) { continue }
    listed.add(unicode.lower(text))
    @sight_words.push(text)
  }
}

pub fn Known.other_words(self) -> List<Text> {
  @sight_words.filter(text => not common_sight_words.has(text))
}

pub fn Known.set_names(edit self, typed: [Text]) {
  claim self == Known { ..old self, names: @names }

  @names.clear()
  for name in typed_names(typed.join(" ")) { @names.push_unique(name) }
}
