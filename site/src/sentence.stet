// Composes a short sentence from a child's vocabulary.
import json { Json }
import random { Rng }
import ./bank { Entry }
import ./patterns { Slot, Want }
import ./vocabulary { Vocabulary }
import ./word { Word }

const max_words = 7
const attempts_at_each_pattern = 6
const plain_stickers = ["⭐", "🌈", "🎈", "🎉", "🏅", "🍀"]

// A word as it stands in a line, with the punctuation on each side of it.
pub data Token { word: Word, before: Text = "", after: Text = "", is_capital: Bool = false }

// The sticker pictures something in the sentence. It's shown only afterward, so it gives no clue.
pub data Sentence { tokens: List<Token>, sticker: Text }

pub Sentence is Json

pub fn Sentence.text(self) -> Text { @tokens.map(token => token.text()).join(" ") }

pub fn Token.text(self) -> Text {
  @before + @word.parts(is_capital: @is_capital).map(part => part.letters).join("") + @after
}

pub spec fn is_drawn_from(sentence: Sentence, vocabulary: Vocabulary) -> Bool {
  every token in sentence.tokens {
    any entry in vocabulary.entries { entry.word == token.word }
  }
}

// A word with twice the `weight` is twice as likely to be chosen. A sentence that's in `used` only
// comes again if no other is found. Returns none if the vocabulary is too small for any pattern.
pub fn compose(
  vocabulary: Vocabulary,
  used: [Text],
  edit rng: Rng,
  weight: pure fn(Word) -> F64,
) -> Sentence? {
  claim if result is some(sentence) { is_drawn_from(sentence, vocabulary) }
  claim if result is some(sentence) { sentence.tokens.size <= max_words }

  available = wants_met_by(vocabulary)
  var order = patterns.all.repeat(attempts_at_each_pattern)
  rng.shuffle(edit order)

  var stalest: Sentence? = none, stalest_use = used.size
  for pattern in order {
    slots = patterns.expand(pattern, available, edit rng) else continue
    if slots.size > max_words { continue }
    sentence = fill(slots, vocabulary, edit rng, weight) else continue
    last_use = used.find_last(sentence.text()) else return sentence
    if last_use < stalest_use { (stalest, stalest_use) = (sentence, last_use) }
  }

  stalest
}

fn wants_met_by(vocabulary: Vocabulary) -> Set<Want> {
  var wants = Set<Want>()
  for entry in vocabulary.entries {
    wants.add(:role(entry.role))
    if entry.role is :helper | :article { wants.add(:word(entry.word.text())) }
  }

  wants
}

// Works from the last word to the first, since the choice of "a" or "an" depends on what follows.
fn fill(
  slots: [Slot],
  vocabulary: Vocabulary,
  edit rng: Rng,
  weight: pure fn(Word) -> F64,
) -> Sentence? {
  claim if result is some(sentence) { is_drawn_from(sentence, vocabulary) }
  claim if result is some(sentence) { sentence.tokens.size == slots.size }

  var tokens = List<Token>(), sticker: Text = plain_stickers[rng.below(plain_stickers.size)]
  for place, slot in reverse slots {
    choices = vocabulary.entries.filter(entry => suits(entry, slot.want, tokens))
    entry = choices[try rng.weighted(choices.map(choice => weight(choice.word)))]
    is_capital = place == 0 or not slot.before.is_empty()
    tokens.insert(0, Token { word: entry.word, before: slot.before, after: slot.after, is_capital })
    if not entry.picture.is_empty() { sticker = entry.picture }
  }

  Sentence { tokens, sticker }
}

fn suits(entry: Entry, want: Want, following: [Token]) -> Bool {
  match want {
    :word(text) => entry.role is :helper | :article and entry.word.text() == text
    :role(role) if role != entry.role => false
    :role(:article) => following.first() is some(next) and article_suits(entry.word, next.word)
    :role(_) => following.all(token => token.word != entry.word)
  }
}

fn article_suits(article: Word, next: Word) -> Bool {
  starts_with_vowel = next.text()[0] is 'a' | 'e' | 'i' | 'o' | 'u'
  match article.text() {
    "a" => not starts_with_vowel
    "an" => starts_with_vowel
    else => true
  }
}
