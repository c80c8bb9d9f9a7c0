import ./helpers { spelling }

fn change(from: Str, to: Str) -> Change? {
  change_between(spelling(from).sounds, spelling(to).sounds)
}

test "a whole team is swapped, added or dropped as one sound" {
  expect change("sh.i.p", "l.i.p") == :swap(0)
  expect change("s.i.p", "sh.i.p") == :swap(0)
  expect change("i.n", "i.n.ch") == :add(2)
  expect change("s.t.o.p", "t.o.p") == :drop(0)
  expect change("c.a.p", "c.a_e.p") == :swap(1)
}

test "words that differ by one letter can differ by two sounds" {
  expect change("s.p.i.n", "sh.i.n") is none
  expect change("s.l.i.p", "sh.i.p") is none
}

test "no change, two changes and a new order are not steps" {
  expect change("p.a.t", "P.a.t") is none
  expect change("p.a.t", "t.a.p") is none
  expect change("a.t", "s.p.a.t") is none
}

test "a new spelling of the same sound is not a step" {
  expect change("s.ee", "s.ea") is none
  expect change("w.i.tch", "wh.i.tch") is none
}

test "a piece that's heard as two sounds can stay but not change" {
  expect change("f.o.x", "b.o.x") == :swap(0)
  expect change("f.o.x", "f.o.g") is none
  expect change("i.t", "qu.i.t") is none
  expect change("s.i.nk", "w.i.nk") == :swap(0)
  expect change("s.i.nk", "s.i.t") is none
}
