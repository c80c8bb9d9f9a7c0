// Builds a chain of words that change one sound at a time, around a sound that was misread.
import json { Json }
import random { Rng }
import ./change { change_between, is_one_sound_apart }
import ./sounds { Sound }
import ./word { Spelling }

pub const max_length = 6
const attempts = 12

pub type Chain { pub readonly trouble: Sound, pub readonly words: List<Spelling> }
  claim not @words.is_empty()
  claim every i in 1..@words.size {
    change_between(@words[i - 1].sounds, @words[i].sounds) is not none
  }
  claim every i in 1..@words.size {
    @words[i - 1].sounds.has(@trouble) or @words[i].sounds.has(@trouble)
  }
  // allow(slow-guard): a chain has at most six words.
  claim every later in 0..@words.size {
    every earlier in 0..later { @words[earlier].sounds != @words[later].sounds }
  }

pub Chain is Json

// A chain may step away from the trouble for one word, to set another sound beside it, and then has
// to come back. It never has the same word twice.
spec fn may_follow(earlier: [Spelling], next: Spelling, trouble: Sound) -> Bool {
  last = earlier.last() else return false
  is_one_sound_apart(last.sounds, next.sounds)
    and (last.sounds.has(trouble) or next.sounds.has(trouble))
    and every word in earlier { word.sounds != next.sounds }
}

pub spec fn is_chain(words: [Spelling], start: Spelling, trouble: Sound, pool: [Spelling]) -> Bool {
  1 <= words.size <= max_length and words[0] == start and every i in 1..words.size {
    pool.has(words[i]) and may_follow(words[..i], words[i], trouble)
  }
}

spec fn is_finished(words: [Spelling], trouble: Sound, pool: [Spelling]) -> Bool {
  words.size == max_length or every next in pool { not may_follow(words, next, trouble) }
}

// Begins with the misread word, and goes on with words from `pool`. It tries several ways through,
// and keeps the best.
pub fn build(start: Spelling, trouble: Sound, pool: [Spelling], edit rng: Rng) -> Chain {
  claim result.trouble == trouble and is_chain(result.words, start, trouble, pool)

  // It's only cut short when no word fits.
  claim is_finished(result.words, trouble, pool)

  var best = walk(start, trouble, pool, edit rng)
  for _ in 1..attempts {
    other = walk(start, trouble, pool, edit rng)
    if merit(other, trouble) > merit(best, trouble) { best = other }
  }

  Chain { trouble, words: best }
}

fn walk(start: Spelling, trouble: Sound, pool: [Spelling], edit rng: Rng) -> List<Spelling> {
  claim is_chain(result, start, trouble, pool) and is_finished(result, trouble, pool)

  targets = pool.filter(word => word.sounds.has(trouble))
  var words: List<Spelling> = [start]
  while words.size < max_length {
    choices = pool.filter(next => fits(words, next, trouble))
    if choices.is_empty() { break }
    appeals = choices.map(next => appeal(copy words + [next], trouble, targets))
    words.push(choices[rng.weighted(appeals) else panic("every appeal is positive")])
  }

  words
}

// Most words that step away from the trouble have no way back, so this looks one word ahead.
fn appeal(words: [Spelling], trouble: Sound, targets: [Spelling]) -> F64 {
  can_go_on = words.size == max_length or targets.any(next => fits(words, next, trouble))
  if not can_go_on { return 0.01 }
  if words[words.size - 1].sounds.has(trouble) { 4.0 } else { 1.0 }
}

fn fits(earlier: [Spelling], next: Spelling, trouble: Sound) -> Bool {
  claim result == may_follow(earlier, next, trouble)

  last = earlier.last() else return false
  if change_between(last.sounds, next.sounds) is none { return false }
  if not last.sounds.has(trouble) and not next.sounds.has(trouble) { return false }
  earlier.all(word => word.sounds != next.sounds)
}

// Longer is better. After that, a good chain ends on the trouble, steps away from it just once, and
// keeps its words the same length, so that the eye can find what changed.
fn merit(words: [Spelling], trouble: Sound) -> (Int, Bool, Int, Int) {
  ends_on_trouble = words[words.size - 1].sounds.has(trouble)
  contrasts = words.count(word => not word.sounds.has(trouble))
  same_length = words.count(word => word.sounds.size == words[0].sounds.size)
  (words.size, ends_on_trouble, -(contrasts - 1).abs(), same_length)
}
