// Builds a chain of words that change one sound at a time, around a sound that was misread.
import json { Json }
import random { Rng }
import ./change { change_between, is_one_sound_apart }
import ./known { Known }
import ./sounds { Sound }
import ./speech { is_heard_one_apart, spoken }
import ./word { Spelling }

pub const max_length = 6
const attempts = 12

pub type Chain { pub readonly trouble: Sound, pub readonly words: List<Spelling> }
  claim not @words.is_empty()
  claim every i in 1..@words.size {
    change_between(@words[i - 1].sounds, @words[i].sounds) is not none
  }
  claim every i in 1..@words.size {
    @words[i - 1].sounds.has(@trouble) or @words[i].sounds.has(@trouble)
  }
  // allow(slow-guard): a chain has at most six words.
  claim every later in 0..@words.size {
    every earlier in 0..later { @words[earlier].sounds != @words[later].sounds }
  }

pub Chain is Json

pub proof fn neighbors_are_heard_one_apart(links: Chain, i: Int) {
  require 1 <= i < links.words.size
  claim is_heard_one_apart(spoken(links.words[i - 1].sounds), spoken(links.words[i].sounds))

  change.one_change_is_heard(links.words[i - 1].sounds, links.words[i].sounds)
}

// A chain may step away from the trouble for one word, to set another sound beside it, and then has
// to come back. It never has the same word twice.
pub spec fn may_follow(earlier: [Spelling], next: Spelling, trouble: Sound) -> Bool {
  last = earlier.last() else return false
  is_one_sound_apart(last.sounds, next.sounds)
    and (last.sounds.has(trouble) or next.sounds.has(trouble))
    and every word in earlier { word.sounds != next.sounds }
}

pub spec fn is_chain(words: [Spelling], start: Spelling, trouble: Sound, pool: [Spelling]) -> Bool {
  1 <= words.size <= max_length and words[0] == start and every i in 1..words.size {
    pool.has(words[i]) and may_follow(words[..i], words[i], trouble)
  }
}

// Whether `words` goes on from `earlier` with words from `pool`.
pub spec fn goes_on(
  words: [Spelling],
  earlier: [Spelling],
  trouble: Sound,
  pool: [Spelling],
) -> Bool {
  earlier.size <= words.size <= max(earlier.size, max_length)
    and (every i in 0..earlier.size { words[i] == earlier[i] })
    and every i in earlier.size..words.size {
      pool.has(words[i]) and may_follow(words[..i], words[i], trouble)
    }
}

pub spec fn is_finished(words: [Spelling], trouble: Sound, pool: [Spelling]) -> Bool {
  words.size >= max_length or every next in pool { not may_follow(words, next, trouble) }
}

// Begins with the misread word, and goes on with words from `pool`.
pub fn build(start: Spelling, trouble: Sound, pool: [Spelling], edit rng: Rng) -> Chain {
  claim result.trouble == trouble and is_chain(result.words, start, trouble, pool)

  // It's only cut short when no word fits.
  claim is_finished(result.words, trouble, pool)

  Chain { trouble, words: best_walk([start], trouble, pool, edit rng) }
}

// A chain that stopped short may have somewhere to go, once more words can be read.
pub fn Chain.continued(self, pool: [Spelling], edit rng: Rng) -> Chain {
  claim result.trouble == @trouble and goes_on(result.words, @words, @trouble, pool)
  claim is_finished(result.words, @trouble, pool)

  Chain { trouble: @trouble, words: best_walk(@words, @trouble, pool, edit rng) }
}

// The chain as far as she can sound it out, if she can even begin it.
pub fn Chain.readable_part(self, known: Known) -> Chain? {
  claim (result is not none) == known.can_read(:sounded(@words[0]))
  claim if result is some(part) {
    part.trouble == @trouble
      and @words.starts_with(part.words)
      and every word in part.words { known.can_read(:sounded(word)) }
  }

  end = @words.find_where(word => not known.can_read(:sounded(word))) else @words.size
  if end == 0 { none } else { Chain { trouble: @trouble, words: @words[..end].list() } }
}

// Tries several ways through, and keeps the best.
fn best_walk(
  earlier: [Spelling],
  trouble: Sound,
  pool: [Spelling],
  edit rng: Rng,
) -> List<Spelling> {
  claim goes_on(result, earlier, trouble, pool) and is_finished(result, trouble, pool)

  var best = walk(earlier, trouble, pool, edit rng)
  for _ in 1..attempts {
    other = walk(earlier, trouble, pool, edit rng)
    if merit(other, trouble) > merit(best, trouble) { best = other }
  }

  best
}

fn walk(earlier: [Spelling], trouble: Sound, pool: [Spelling], edit rng: Rng) -> List<Spelling> {
  claim goes_on(result, earlier, trouble, pool) and is_finished(result, trouble, pool)

  targets = pool.filter(word => word.sounds.has(trouble))
  var words = earlier.list()
  while words.size < max_length {
    choices = pool.filter(next => fits(words, next, trouble))
    if choices.is_empty() { break }
    appeals = choices.map(next => appeal(copy words + [next], trouble, targets))
    words.push(choices[rng.weighted(appeals) else panic("every appeal is positive")])
  }

  words
}

// Most words that step away from the trouble have no way back, so this looks one word ahead.
fn appeal(words: [Spelling], trouble: Sound, targets: [Spelling]) -> F64 {
  can_go_on = words.size == max_length or targets.any(next => fits(words, next, trouble))
  if not can_go_on { return 0.01 }
  if words[words.size - 1].sounds.has(trouble) { 4.0 } else { 1.0 }
}

fn fits(earlier: [Spelling], next: Spelling, trouble: Sound) -> Bool {
  claim result == may_follow(earlier, next, trouble)

  last = earlier.last() else return false
  if change_between(last.sounds, next.sounds) is none { return false }
  if not last.sounds.has(trouble) and not next.sounds.has(trouble) { return false }
  earlier.all(word => word.sounds != next.sounds)
}

// Longer is better. After that, a good chain ends on the trouble, steps away from it just once, and
// keeps its words the same length, so that the eye can find what changed.
fn merit(words: [Spelling], trouble: Sound) -> (Int, Bool, Int, Int) {
  ends_on_trouble = words[words.size - 1].sounds.has(trouble)
  contrasts = words.count(word => not word.sounds.has(trouble))
  same_length = words.count(word => word.sounds.size == words[0].sounds.size)
  (words.size, ends_on_trouble, -(contrasts - 1).abs(), same_length)
}
