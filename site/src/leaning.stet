// Leans her next sentence toward what she most needs to read.
import random { Rng }
import ./known { Known }
import ./progress { Progress }
import ./sentence { Sentence }
import ./sounds { Sound }
import ./vocabulary { Vocabulary }
import ./word { Word }

const newest_sounds = 4

// `seen` has the sentences that she has had in this session. Returns none if she knows too little.
pub fn next_sentence(known: Known, progress: Progress, seen: [Text], edit rng: Rng) -> Sentence? {
  wanted = progress.shaky_sounds() + known.sounds.last_items(newest_sounds)
  sentence.compose(
    Vocabulary(known),
    seen,
    edit rng,
    word => weight(word, progress, known.names, wanted),
  )
}

// Sentences lean toward shaky words and the names that she knows, then toward the `wanted` sounds,
// and away from repeats.
fn weight(word: Word, progress: Progress, names: [Text], wanted: [Sound]) -> F64 {
  if progress.is_shaky(word) or names.has(word.text()) { return 20.0 }
  freshness = if progress.is_from_this_session(word) { 0.3 } else { 1.0 }
  if word.sounds().any(sound => wanted.has(sound)) { freshness * 5.0 } else { freshness }
}
