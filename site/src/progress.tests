import ./helpers { sounded }

test "a word is secure once it's read right, and shaky once it's misread" {
  var progress = Progress()
  ship = sounded("sh.i.p")
  expect not progress.is_secure(ship) and not progress.is_shaky(ship)
  progress.note_right(ship)
  expect progress.is_secure(ship)
  progress.note_misread(ship, [:sh])
  expect progress.is_shaky(ship) and not progress.is_secure(ship)
}

test "a misread word stays shaky until it's read right in a later session" {
  var progress = Progress()
  ship = sounded("sh.i.p")
  progress.note_misread(ship, [:sh])
  progress.note_right(ship)
  progress.begin_session()
  expect progress.is_shaky(ship) and progress.shaky_sounds() == [:sh]
  progress.note_right(ship)
  expect progress.is_secure(ship) and progress.shaky_sounds() == []
}

test "a sound is shaky for as long as any word that it was missed in" {
  var progress = Progress()
  progress.note_misread(sounded("sh.i.p"), [:sh])
  progress.note_misread(sounded("sh.i.p"), [:i, :sh])
  progress.note_misread(sounded("f.i.sh"), [:sh])
  expect progress.missed_in(sounded("sh.i.p")) == [:sh, :i]
  expect progress.shaky_sounds() == [:i, :sh]
  progress.begin_session()
  progress.note_right(sounded("sh.i.p"))
  expect progress.shaky_sounds() == [:sh]
}
