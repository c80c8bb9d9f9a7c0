import random { Rng }
import ./sounds { Sound }
import ./vocabulary { Vocabulary }

fn drawn_child(edit rng: Rng) -> Known {
  Known {
    sounds: rng.sample(Sound.all, rng.below(Sound.all.size + 1)),
    shapes: rng.sample(WordShape.all, rng.below(5)),
    sight_words: rng.sample([Text("and"), "the", "stamps", "because"], rng.below(5)),
    names: rng.sample([Text("Stan"), "Maya"], rng.below(3)),
  }
}

fn in_preview(known: Known) -> List<Word> {
  Vocabulary(known).words().filter(word => word is :sounded(_))
}

test "a box offers just what ticking it adds to the preview's count" (seed: u32) {
  var rng = random.new(seed)
  known = drawn_child(edit rng)
  shape = WordShape.all[rng.below(4)]
  ticked = Known { ..known, shapes: known.shapes + [shape] }
  expect words_gained(shape, known) == in_preview(ticked).size - in_preview(known).size
}

test "a word counts under each of its shapes, and only while she can sound it out" (seed: u32) {
  var rng = random.new(seed), progress = Progress()
  var expected = List.filled(4, Tally { secure: 0, shaky: 0 })
  known = drawn_child(edit rng)
  hers = in_preview(known)
  for word in rng.sample(in_preview(Known { sounds: Sound.all }), 200) {
    is_misread = rng.below(2) == 0
    if is_misread { progress.note_misread(word, []) } else { progress.note_right(word) }
    for i, shape in WordShape.all {
      if not has_shape(word.sounds(), shape) or not hers.has(word) { continue }
      if is_misread { expected[i].shaky += 1 } else { expected[i].secure += 1 }
    }
  }

  expect WordShape.all.map(shape => tally(shape, known, progress)) == expected
}

test "a word that's read whole, for want of one shape, doesn't count under its others" {
  var progress = Progress()
  progress.note_right(:sight("snaps"))
  known = Known { sounds: Sound.all, sight_words: ["snaps"], shapes: [:added_s] }
  expect tally(:added_s, known, progress).secure == 0
  expect tally(:added_s, Known { ..known, shapes: [:added_s, :start_blend] }, progress).secure == 1
}

test "a shape is shaky with at least three shaky words, if they outnumber the secure ones" {
  (secure, shaky, expected) =
    each((0, 0, false), (0, 2, false), (0, 3, true), (2, 3, true), (3, 3, false), (9, 4, false))
  expect Tally { secure, shaky }.is_shaky() == expected
}
