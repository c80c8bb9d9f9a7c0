// Composes a short sentence from a child's vocabulary.
import json { Json }
import random { Rng }
import unicode
import ./bank { Entry }
import ./patterns { Slot, Want, max_words, suits }
import ./vocabulary { Vocabulary }
import ./word { Word }

const attempts_at_each_pattern = 6
const plain_stickers = ["⭐", "🌈", "🎈", "🎉", "🏅", "🍀"]

// A word as it stands in a line, with the punctuation on each side of it.
pub data Token { word: Word, before: Text = "", after: Text = "", is_capital: Bool = false }

// The sticker pictures something in the sentence. It's shown only afterward, so it gives no clue.
pub data Sentence { tokens: List<Token>, sticker: Text }

pub Sentence is Json

pub fn Sentence.text(self) -> Text { @tokens.map(token => token.text()).join(" ") }

pub fn Token.text(self) -> Text {
  @before + @word.parts(is_capital: @is_capital).map(part => part.letters).join("") + @after
}

pub spec fn is_drawn_from(sentence: Sentence, vocabulary: Vocabulary) -> Bool {
  every token in sentence.tokens {
    any entry in vocabulary.entries { entry.word == token.word }
  }
}

// A word with twice the `weight` is twice as likely to be chosen. A sentence that's in `used` only
// comes again if no other is found. Returns none if the vocabulary is too small for any pattern.
pub fn compose(
  vocabulary: Vocabulary,
  used: [Text],
  edit rng: Rng,
  weight: pure fn(Word) -> F64,
) -> Sentence? {
  claim if result is some(sentence) { is_drawn_from(sentence, vocabulary) }
  claim if result is some(sentence) { sentence.tokens.size <= max_words }

  available = wants_met_by(vocabulary)
  var order = patterns.all.repeat(attempts_at_each_pattern)
  rng.shuffle(edit order)

  var stalest: Sentence? = none, stalest_use = used.size
  for pattern in order {
    ways = patterns.expand(pattern, available, edit rng)
    sentence = fill_first(ways, vocabulary, edit rng, weight) else continue
    last_use = used.find_last(sentence.text()) else return sentence
    if last_use < stalest_use { (stalest, stalest_use) = (sentence, last_use) }
  }

  stalest
}

fn wants_met_by(vocabulary: Vocabulary) -> Set<Want> {
  Set.of(vocabulary.entries.flat_map(entry => patterns.wants_met_by(entry)))
}

// Fills the first of `ways` that's short enough, and that she has the words for.
fn fill_first(
  ways: [List<Slot>],
  vocabulary: Vocabulary,
  edit rng: Rng,
  weight: pure fn(Word) -> F64,
) -> Sentence? {
  claim if result is some(sentence) { is_drawn_from(sentence, vocabulary) }
  claim if result is some(sentence) { sentence.tokens.size <= max_words }

  for slots in ways {
    if slots.size > max_words or has_article_with_no_word(slots, vocabulary) { continue }
    entries = choose(slots, [], vocabulary, edit rng, weight) else continue
    return written(slots, entries, edit rng)
  }

  none
}

// `choose` would find this out too, but only after trying every way to end the sentence.
fn has_article_with_no_word(slots: [Slot], vocabulary: Vocabulary) -> Bool {
  articles = vocabulary.entries.filter(entry => entry.role == :article)
  any place in 1..slots.size {
    slots[place - 1].want == :role(:article)
      and not vocabulary.entries.any(
        next => suits(next, slots[place].want, [])
          and articles.any(article => patterns.article_suits(article.word, next.word))
      )
  }
}

// Puts an entry for each slot ahead of those `following`, and tries another if one leads nowhere.
// It works from the last word to the first, since the choice of "a" or "an" depends on what
// follows.
fn choose(
  slots: [Slot],
  following: [Entry],
  vocabulary: Vocabulary,
  edit rng: Rng,
  weight: pure fn(Word) -> F64,
) -> List<Entry>? {
  claim if result is some(chosen) {
    chosen.size == slots.size + following.size
      and every entry in chosen { vocabulary.entries.has(entry) or following.has(entry) }
  }

  slot = slots.last() else return following.list()
  earlier = slots[..slots.size - 1]
  var choices = vocabulary.entries.filter(entry => suits(entry, slot.want, following))
  while rng.weighted(choices.map(choice => weight(choice.word))) is some(place) {
    chosen = [choices.swap_remove(place)] + following
    if choose(earlier, chosen, vocabulary, edit rng, weight) is some(all) { return all }
  }

  none
}

fn written(slots: [Slot], entries: [Entry], edit rng: Rng) -> Sentence {
  var tokens = List<Token>()
  for place, entry in entries {
    (before, after) = (slots[place].before, slots[place].after)
    is_capital = (place == 0 or not before.is_empty()) and not has_own_capitals(entry.word)
    tokens.push(Token { word: entry.word, before, after, is_capital })
  }

  sticker = entries.first_where(entry => not entry.picture.is_empty())?.picture
    else plain_stickers[rng.below(plain_stickers.size)]
  Sentence { tokens, sticker }
}

// Such a word is spelled the same wherever it stands, or "iPad" would become "IPad".
fn has_own_capitals(word: Word) -> Bool { word is :sight(text) and text != unicode.lower(text) }
