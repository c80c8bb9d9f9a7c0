// Chooses what goes on the take-home page.
import random { Rng }
import ./progress { Progress }
import ./sentence { Sentence }
import ./vocabulary { Vocabulary }
import ./word { Word }

const max_secure = 16
const max_shaky = 4
pub const secure_for_each_shaky = 3
const max_sentences = 4

pub data Sheet { words: List<Word>, sentences: List<Sentence> }

pub fn Sheet.new(vocabulary: Vocabulary, progress: Progress, edit rng: Rng) -> Sheet {
  claim every word in result.words { vocabulary.known.can_read(word) }
  claim is_mostly_secure(result.words, progress)
  claim is_full(result.words, vocabulary.words(), progress)
  claim every line in result.sentences {
    every token in line.tokens {
      vocabulary.known.can_read(token.word) and progress.is_secure(token.word)
    }
  }

  words = mix(vocabulary.words(), progress, edit rng)
  secure = vocabulary.only(word => progress.is_secure(word))
  Sheet { words, sentences: sentences_from(secure, edit rng) }
}

// No word is new to her, at most four are shaky, and those are at most a quarter of them all.
spec fn is_mostly_secure(words: [Word], progress: Progress) -> Bool {
  shaky = words.count(word => progress.is_shaky(word))
  shaky <= 4
    and 4 * shaky <= words.size
    and every word in words { progress.is_secure(word) or progress.is_shaky(word) }
}

// It has all of her secure words, up to sixteen, and as many shaky ones as those can carry.
spec fn is_full(words: [Word], readable: [Word], progress: Progress) -> Bool {
  secure = words.count(word => progress.is_secure(word))
  shaky = words.count(word => progress.is_shaky(word))
  secure == min(16, readable.count(word => progress.is_secure(word)))
    and shaky == min(min(4, secure / 3), readable.count(word => progress.is_shaky(word)))
}

fn mix(readable: [Word], progress: Progress, edit rng: Rng) -> List<Word> {
  claim is_mostly_secure(result, progress) and is_full(result, readable, progress)
  claim every word in result { readable.has(word) }

  secure = readable.filter(word => progress.is_secure(word))
  shaky = readable.filter(word => progress.is_shaky(word))
  easy = choose(secure, max_secure, progress, edit rng)
  hard = choose(shaky, min(max_shaky, easy.size / secure_for_each_shaky), progress, edit rng)
  prove easy.count(word => progress.is_shaky(word)) == 0
  prove hard.count(word => progress.is_shaky(word)) == hard.size
  prove easy.count(word => progress.is_secure(word)) == easy.size
  prove hard.count(word => progress.is_secure(word)) == 0
  var words = easy + hard
  rng.shuffle(edit words)
  words
}

// This session's words come before older ones.
fn choose(words: [Word], count: Size, progress: Progress, edit rng: Rng) -> List<Word> {
  claim result.size == min(count, words.size)
  claim every word in result { words.has(word) }

  var chosen = words.list()
  rng.shuffle(edit chosen)
  chosen.sort_by(word => not progress.is_from_this_session(word))
  chosen.truncate(count)
  chosen
}

fn sentences_from(vocabulary: Vocabulary, edit rng: Rng) -> List<Sentence> {
  claim every line in result { sentence.is_drawn_from(line, vocabulary) }

  var lines = List<Sentence>()
  while lines.size < max_sentences {
    used = lines.map(line => line.text())
    next = sentence.compose(vocabulary, used, edit rng, word => weight(word, lines)) else break
    if used.has(next.text()) { break }
    lines.push(next)
  }

  lines
}

// A word that's already in one of the sentences is less likely to come again.
fn weight(word: Word, lines: [Sentence]) -> F64 {
  if lines.any(line => line.tokens.any(token => token.word == word)) { 0.1 } else { 1.0 }
}
