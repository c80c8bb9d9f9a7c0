fn word(divided: Str) -> Word { :sounded(Spelling.parse(divided) else panic("not a word")) }

fn letters(word: Word, is_capital: Bool = false) -> List<Text> {
  word.parts(is_capital: is_capital).map(part => part.letters)
}

test "a team is one part, even at the start of a sentence" {
  expect letters(word("sh.i.p")) == ["sh", "i", "p"]
  expect letters(word("sh.i.p"), is_capital: true) == ["Sh", "i", "p"]
  expect letters(word("Ch.a.d")) == ["Ch", "a", "d"]
  expect word("n.igh.t").parts().map(part => part.shape) == [:letter, :team, :letter]
}

test "a division that cuts through a team is refused" {
  divided = each("s.h.i.p", "d.u.c.k", "w.i.t.ch", "n.i.g.h.t", "b.e.l.l", "c.a.r", "r.i.n.g")
  expect Spelling.parse(divided) is none
}

test "letters that only begin a team may stand apart" { expect word("p.i.g").text() == "pig" }

test "a piece that is no sound is refused" {
  expect Spelling.parse(each("", "c..t", "ca.t", "q.i.t")) is none
}

test "a silent e follows the next sound, and belongs to its vowel" {
  bakes = word("b.a_e.k.s")
  expect bakes.text() == "bakes"
  expect bakes.parts().map(part => part.place) == [0, 1, 2, 1, 3]
}

test "a sight word is a single part" {
  expect letters(:sight("the"), is_capital: true) == ["The"]
  expect letters(:sight("élodie"), is_capital: true) == ["Élodie"]
}

test "every sound's example has its letters" {
  sound = each(Sound.all)
  expect sound.example.contains(sound.letters)
}
