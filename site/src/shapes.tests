import ./bank
import ./word { Word }

fn shapes_of(sounds: [Sound]) -> List<WordShape> {
  WordShape.all.filter(shape => has_shape(sounds, shape))
}

fn shapes_in(text: Str) -> List<WordShape> {
  entry = bank.entries.first_where(it => it.word.text() == text) else panic("not in the bank")
  shapes_of(entry.word.sounds())
}

test "each of these words has just the shapes that it should" {
  (words, expected) = each(
    ("ship duck box quit sink cake bus has nose kiss", ""),
    ("pigs bees cakes", "added_s"),
    ("hand", "end_blend"),
    ("three squid skunk dress", "start_blend"),
    ("robin napkin cactus", "two_syllables"),
    ("dentist", "end_blend two_syllables"),
    ("stamps", "added_s end_blend start_blend"),
    ("pumpkin", "end_blend start_blend two_syllables"),
    ("hamsters", "added_s end_blend start_blend two_syllables"),
    ("chase Gus is yes witch", ""),
    ("winks oats yells", "added_s"),
    ("Stan spell", "start_blend"),
  )
  for word in words.words() {
    expect shapes_in(word).map(shape => shape.name).join(" ") == expected
  }
}

test "a box's examples have its shape and no other" {
  for shape in WordShape.all {
    for word in shape.examples.split_text(", ") { expect shapes_in(word) == [shape] }
  }
}

// This goes by the parts that are drawn, and writes a word such as "hamsters" as CVCCCVs.
fn outline(word: Word) -> Text {
  parts = word.parts().map(part => (part.letters.lower_ascii(), part.mark))
  var written = ""
  for i, (letters, mark) in parts {
    if mark == :silent_e { continue }
    is_added = i > 0
      and i == parts.size - 1
      and letters == "s"
      and not (parts[i - 1].1 == :letter and "aeiou".contains(parts[i - 1].0))
    written += if is_added { "s" } else if "aeiou".has(letters[0]) { "V" } else { "C" }
  }

  written
}

test "every word of the bank has the shapes that its outline shows" {
  for entry in bank.entries {
    if entry.word is :sight(_) { continue }
    written = outline(entry.word)
    runs = written.replace("s", "").split('V').list()
    has_cluster = runs[1..runs.size - 1].any(run => run.size >= 3)
    var expected = List<WordShape>()
    if written.ends_with("s") { expected.push(:added_s) }
    if runs[runs.size - 1].size >= 2 or has_cluster { expected.push(:end_blend) }
    if runs[0].size >= 2 or has_cluster { expected.push(:start_blend) }
    if runs.size > 2 { expected.push(:two_syllables) }
    expect (entry.word.text(), shapes_of(entry.word.sounds())) == (entry.word.text(), expected)
  }
}
