import ./helpers { spelling }
import ./known { Known }
import ./vocabulary { Vocabulary }

fn built_from(start: Str, trouble: Sound, pool: [Str], seed: Int = 1) -> List<Text> {
  var rng = random.new(seed)
  chain = build(spelling(start), trouble, pool.map(divided => spelling(divided)), edit rng)
  chain.words.map(word => word.text())
}

test "a chain is just the misread word if nothing is one sound away" {
  expect built_from("sh.i.p", :sh, ["sh.i.p", "d.i.sh", "s.l.i.p"]) == ["ship"]
}

test "a chain stops when no word fits" {
  expect built_from("sh.i.p", :sh, ["sh.o.t", "sh.o.p", "c.a.t"]) == ["ship", "shop", "shot"]
}

test "a chain doesn't wander off from the trouble" {
  expect built_from("sh.i.p", :sh, ["l.i.p", "l.i.d", "l.a.p"]) == ["ship", "lip"]
}

test "a name is not followed later by the same word in small letters" {
  expect built_from("P.a.t", :a, ["p.a.t", "s.a.t"]) == ["Pat", "sat"]
}

test "a chain gets past a dead end" {
  pool = ["l.i.p", "sh.i.n", "sh.o.p", "sh.o.t", "sh.u.t", "n.u.t"]
  expect built_from("sh.i.p", :sh, pool, seed: each(1..=5))
    == ["ship", "shop", "shot", "shut", "nut"]
}

test "with the whole bank, a common word gets a full chain that ends on its trouble" {
  (start, trouble) = each(("sh.i.p", Sound.sh), ("p.e.n", Sound.e), ("c.a_e.k", Sound.a_e))
  var rng = random.new(1)
  chain =
    build(spelling(start), trouble, Vocabulary(Known { sounds: Sound.all }).spellings(), edit rng)
  expect chain.words.size == 6 and chain.words[5].sounds.has(trouble)
}

test "a chain is continued from where it stopped, and keeps the words that it had" {
  var rng = random.new(1)
  pool = ["sh.o.p", "sh.o.t", "sh.i.n"].map(divided => spelling(divided))
  short = build(spelling("sh.i.p"), :sh, pool[..1], edit rng)
  expect short.continued(pool, edit rng).words.map(word => word.text()) == ["ship", "shop", "shot"]
  expect short.continued([], edit rng) == short
}

test "a chain can go from kick to lick, and from kicks to licks" {
  (start, next) = each(("k.i.ck", "lick"), ("k.i.ck.s", "licks"))
  pool = Vocabulary(Known { sounds: Sound.all }).spellings().filter(word => word.text() == next)
  var rng = random.new(1)
  expect build(spelling(start), :ck, pool, edit rng).words.last()?.text() == next
}
