import ./known { Known }
import ./sounds { Sound }

const taught = Known { sounds: Sound.all[..12].list() }

// The first `secure` of her words were read right, and the `shaky` after those were misread.
fn progress_with(secure: Int, shaky: Int) -> Progress {
  var progress = Progress()
  for i, word in Vocabulary(taught).words()[..secure + shaky] {
    if i < secure { progress.note_right(word) } else { progress.note_misread(word, []) }
  }

  progress
}

fn sheet_for(progress: Progress) -> Sheet {
  var rng = random.new(1)
  Sheet(Vocabulary(taught), progress, edit rng)
}

test "there's one shaky word for every three secure ones, up to four and sixteen" {
  (secure, shaky, expected) = each(
    (0, 0, (0, 0)),
    (0, 5, (0, 0)),
    (2, 1, (2, 0)),
    (3, 2, (3, 1)),
    (8, 9, (8, 2)),
    (12, 9, (12, 4)),
    (40, 0, (16, 0)),
    (40, 2, (16, 2)),
    (40, 30, (16, 4)),
  )

  progress = progress_with(secure, shaky)
  words = sheet_for(progress).words
  expect (words.count(it => progress.is_secure(it)), words.count(it => progress.is_shaky(it)))
    == expected
  expect Set.of(words).size == words.size
}

test "this session's words come before older ones" {
  var progress = progress_with(40, 20)
  progress.begin_session()
  all = Vocabulary(taught).words()
  for word in all[60..76] { progress.note_right(word) }
  for word in all[76..80] { progress.note_misread(word, []) }
  expect Set.of(sheet_for(progress).words) == Set.of(all[60..80])
}

test "a word is left off once one of its sounds is unticked" {
  var rng = random.new(1)
  sheet = Sheet(Vocabulary(Known { sounds: [:p, :i, :n, :a] }), progress_with(4, 0), edit rng)
  expect sheet.words.map(word => word.text()).sorted() == ["Nan", "Pip"]
}

test "the sentences differ, and there are fewer if the secure words make fewer" {
  expect Set.of(sheet_for(progress_with(80, 0)).sentences.map(line => line.text())).size == 4

  var progress = Progress()
  for word in Vocabulary(taught).words() {
    if word.text() is "Sam" | "sat" { progress.note_right(word) }
    if word.text() == "naps" { progress.note_misread(word, []) }
  }

  expect sheet_for(progress).sentences.map(line => line.text()) == ["Sam sat."]
}
