// The figures by which an adult can tell when to move on to another word shape.
import ./bank
import ./known { Known }
import ./progress { Progress }
import ./shapes { WordShape, has_shape }
import ./word { Word }

// Each word that the bank divides comes once, names included, which is how the preview counts.
const sounded_words: List<Word> =
  Set.of(bank.entries.map(entry => entry.word).filter(word => word is :sounded(_))).keys()

pub data Tally { secure: Int, shaky: Int }

pub fn Tally.is_shaky(self) -> Bool { @shaky >= 3 and @shaky > @secure }

// How many more words she could sound out if this shape were ticked as well.
pub fn words_gained(shape: WordShape, known: Known) -> Int {
  var with_shape = copy known
  with_shape.set_shape(shape, true)
  sounded_words.count(word => with_shape.can_read(word) and not known.can_read(word))
}

// Her record may have other words of this shape, which she can't sound out for now.
pub fn tally(shape: WordShape, known: Known, progress: Progress) -> Tally {
  words = sounded_words.filter(word => known.can_read(word) and has_shape(word.sounds(), shape))
  Tally {
    secure: words.count(word => progress.is_secure(word)),
    shaky: words.count(word => progress.is_shaky(word)),
  }
}

// They're in the order of the boxes.
pub fn shaky_shapes(known: Known, progress: Progress) -> List<WordShape> {
  // Nobody at home is told to watch a shape that she hasn't been taught.
  claim every shape in result { known.shapes.has(shape) }

  WordShape.all.filter(shape => tally(shape, known, progress).is_shaky())
}
