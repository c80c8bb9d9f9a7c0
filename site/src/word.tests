import ./helpers { sounded }

fn letters(word: Word, is_capital: Bool = false) -> List<Text> {
  word.parts(is_capital: is_capital).map(part => part.letters)
}

test "a team is one part, even at the start of a sentence" {
  expect letters(sounded("sh.i.p")) == ["sh", "i", "p"]
  expect letters(sounded("sh.i.p"), is_capital: true) == ["Sh", "i", "p"]
  expect letters(sounded("Ch.a.d")) == ["Ch", "a", "d"]
  expect sounded("n.igh.t").parts().map(part => part.mark) == [:letter, :team, :letter]
}

test "a division that cuts through a team is refused" {
  divided = each("s.h.i.p", "d.u.c.k", "w.i.t.ch", "n.i.g.h.t", "b.e.l.l", "c.a.r", "r.i.n.g")
  expect Spelling.parse(divided) is none
}

test "a silent e can't be parted from its vowel" {
  divided = each(
    "b.a.k.e",
    "b.a.k.e.s",
    "b.a.k.e.d",
    "b.a.k.er",
    "h.o.m.e.s.i.ck",
    "th_this.e.s_bugs.e",
    "b.a.th_this.e",
    "h.ou.s.e",
    "h.ou.s.e.s_bugs",
    "j.u.m.p.e.d",
  )
  expect Spelling.parse(divided) is none
}

test "a silent e needs a consonant to stand behind" {
  expect Spelling.parse(each("b.a_e", "a_e", "b.a_e.ow")) is none
}

test "a team that the course doesn't teach can't be split either" {
  divided = each(
    "k.n.o.t",
    "l.a.m.b",
    "p.h.o_e.n",
    "e.g.g",
    "n.e.w",
    "w.r.a.p",
    "g.n.a.t",
    "g.h.o.s.t",
    "b.a.d.g.er",
    "k.e.y",
    "b.u.y",
    "d.e.b.t",
    "r.h.i.n.o",
    "d.a.m.n",
    "p.r.i.e.s.t",
    "f.r.u.i.t",
    "h.a.u.l",
    "d.i.n.n.er",
    "h.u.r.r.ay",
  )
  expect Spelling.parse(divided) is none
}

test "a silent e can't begin a team with what follows it" {
  expect Spelling.parse(each("b.a_e.k.r", "s.i_e.d.w.ay", "m.a_e.k.u.p")) is none
}

test "an e that's sounded, and a vowel after qu, are accepted" {
  divided = each("y.e.s", "s.l.e.d", "i.n.s.e.c.t", "r.o.ck.e.t", "p.ow.er", "qu.i.t", "qu.ee.n")
  expect sounded(divided).text() == divided.replace(".", "")
}

test "letters that only begin a team may stand apart" { expect sounded("p.i.g").text() == "pig" }

test "a piece that is no sound is refused" {
  expect Spelling.parse(each("", "c..t", "ca.t", "q.i.t")) is none
}

test "a silent e follows the next sound, and belongs to its vowel" {
  bakes = sounded("b.a_e.k.s")
  expect bakes.text() == "bakes"
  expect bakes.parts().map(part => part.place) == [0, 1, 2, 1, 3]
}

test "a sight word is a single part" {
  expect letters(:sight("the"), is_capital: true) == ["The"]
  expect letters(:sight("élodie"), is_capital: true) == ["Élodie"]
}

test "every sound's example has its letters" {
  sound = each(Sound.all)
  expect sound.example.contains(sound.letters)
}
