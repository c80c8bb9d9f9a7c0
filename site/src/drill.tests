import ./chain
import ./helpers { chain_of, sounded, spelling, with_every_shape }
import ./sentence
import ./shapes { WordShape, has_shape }
import ./sounds { Group, Sound }

const monday = time.Date.parse("2027-01-04") else panic("not a date")
const tuesday = time.Date.parse("2027-01-05") else panic("not a date")

fn drill_knowing(sounds: List<Sound>, edit rng: Rng) -> Drill {
  var drill = Drill.for_new_child()
  drill.set_known(Known { sounds }, edit rng)
  drill.start_first_session(monday, edit rng)
  drill
}

fn showing(drill: Drill) -> List<Text> { drill.cards[0].tokens().map(token => token.word.text()) }

// Every sentence that's made of s, a, t and p has "Pat" in it.
fn tap_the_a_of_pat(edit drill: Drill) {
  drill.toggle(Tap { position: showing(drill).find("Pat") else panic("no Pat"), place: 1 })
}

test "a session with no stumbles is eight sentences" {
  var rng = random.new(1), drill = drill_knowing([:s, :a, :t, :p], edit rng)
  for _ in 0..8 {
    expect drill.cards[0].exercise is :sentence(_)
    drill.advance(edit rng)
  }

  drill.advance(edit rng)
  expect drill.cards == [] and drill.session.stickers.size == 8
  expect drill.session.words_read == 16 and drill.session.words_misread == 0
}

test "a child whose few sounds make few sentences still gets all eight" {
  var rng = random.new(each(1..=5))
  var drill = drill_knowing([:a, :t, :i, :n, :d, :e, :u, :f], edit rng)
  for _ in 0..8 {
    expect drill.cards.size == 1
    drill.advance(edit rng)
  }
}

test "a stumble is followed by a chain from that word, and then by a sentence" {
  var rng = random.new(1), drill = drill_knowing([:s, :a, :t, :p], edit rng)
  tap_the_a_of_pat(edit drill)
  drill.advance(edit rng)
  words = showing(drill)
  expect drill.cards[0].exercise is :chain(built) and built.trouble == :a and words[0] == "Pat"
  for step in 0..words.size {
    expect drill.cards[0].step == step
    drill.advance(edit rng)
  }

  expect drill.cards[0].exercise is :sentence(_) and drill.session.stickers.size == 1
  expect drill.session.words_read == 2 + words.size and drill.session.words_misread == 1
}

test "a stumble in the last sentence still gets its chain" {
  var rng = random.new(1), drill = drill_knowing([:s, :a, :t, :p], edit rng)
  for _ in 0..7 { drill.advance(edit rng) }
  tap_the_a_of_pat(edit drill)
  drill.advance(edit rng)
  expect drill.session.is_complete() and drill.cards[0].exercise is :chain(_)
}

test "skipping keeps a stumble, and gives no credit for the other words" {
  var rng = random.new(1), drill = drill_knowing([:s, :a, :t, :p], edit rng)
  skipped = showing(drill)
  tap_the_a_of_pat(edit drill)
  expect drill.so_far().progress.is_shaky(sounded("P.a.t"))
  drill.skip(edit rng)
  expect showing(drill) != skipped and drill.session.stickers == []
  expect drill.progress.is_shaky(sounded("P.a.t")) and drill.session.words_read == 1
}

test "unticking a sound takes away the card that needs it, and keeps its stumble" {
  var rng = random.new(1), drill = drill_knowing([:s, :a, :t, :p], edit rng)
  tap_the_a_of_pat(edit drill)
  drill.set_known(Known { sounds: [:s, :a, :t] }, edit rng)
  expect drill.cards == [] and drill.progress.is_shaky(sounded("P.a.t"))
}

test "ticking another sound leaves a tapped sentence where it is" {
  var rng = random.new(1), drill = drill_knowing([:s, :a, :t, :p], edit rng)
  tap_the_a_of_pat(edit drill)
  cards = copy drill.cards
  drill.set_known(Known { sounds: Group.first.sounds() }, edit rng)
  expect drill.cards == cards
}

test "another day's session warms up with the words that were shaky" {
  var rng = random.new(1), drill = drill_knowing([:s, :a, :t, :p], edit rng)
  drill.advance(edit rng)
  tap_the_a_of_pat(edit drill)
  for day in [monday, tuesday] { drill.start_first_session(day, edit rng) }
  drill.deal(edit rng)
  expect drill.session.stickers.size == 1
  drill.start_session(tuesday, edit rng)
  expect drill.session.stickers == [] and drill.cards[0].exercise == :warm_up([sounded("P.a.t")])
  drill.advance(edit rng)
  expect drill.progress.is_secure(sounded("P.a.t")) and drill.session.stickers == []
}

test "sentences lean toward a sound that was missed" {
  var rng = random.new(1), drill = drill_knowing(Sound.all, edit rng), counts = List<Int>()
  for _ in 0..2 {
    var with_u = 0
    for _ in 0..100 {
      drill.skip(edit rng)
      if drill.cards[0].tokens().any(token => token.word.sounds().has(:u)) { with_u += 1 }
    }

    counts.push(with_u)
    drill.progress.note_misread(:sight("nut"), [:u])
  }

  expect counts[1] * 2 > counts[0] * 3
}

test "her own name comes far more often than one of the bank's fifty" {
  var rng = random.new(1), drill = Drill.for_new_child(), with_maya = 0
  drill.set_known(Known { sounds: Sound.all[..40].list(), names: ["Maya"] }, edit rng)
  for _ in 0..100 {
    drill.skip(edit rng)
    if showing(drill).has("Maya") { with_maya += 1 }
  }

  expect with_maya >= 8
}

type Step =
  | tap(u8, u8)
  | advance
  | skip
  | teach(Group)
  | forget(Sound)
  | flip(WordShape)
  | new_session

test "whatever the adult does, only taught sounds and shapes show, and the drill reads back" (
  seed: u8,
  steps: List<Step>,
) {
  var rng = random.new(seed), drill = drill_knowing(Group.first.sounds(), edit rng)
  for step in steps.first_items(12) {
    var known = copy drill.known
    match step {
      :tap(position, place) => drill.toggle(Tap { position: position % 2, place: place % 2 })
      :advance => drill.advance(edit rng)
      :skip => drill.skip(edit rng)
      :teach(group) => known.set_taught(group.sounds(), true)
      :forget(sound) => known.set_taught([sound], false)
      :flip(shape) => known.set_shape(shape, not drill.known.shapes.has(shape))
      :new_session => drill.start_session(tuesday, edit rng)
    }

    if known != drill.known { drill.set_known(known, edit rng) }
    for token in drill.cards.flat_map(card => card.tokens()) {
      expect token.word is :sounded(word) and word.sounds.all(sound => known.sounds.has(sound))
      for shape in WordShape.all {
        expect known.shapes.has(shape) or not has_shape(token.word.sounds(), shape)
      }
    }
  }

  expect json.try_decode<Drill>(json.encode(drill)) == drill
}

// The first release saved this, partway through the chain "shop, ship, pip".
const saved_drill = `{"known":{"sounds":["s","p","i","o","h","sh"],"sight_words":[],"names":[]},`
  + `"progress":{"session":1,"words":{"shop":{"is_shaky":true,"session":1,"missed":["sh"]}}},`
  + `"session":{"day":"2027-01-04","stickers":["🛒"],"sentences_seen":["Shop, Pip!"],`
  + `"words_read":3,"words_misread":1},"cards":[{"exercise":{"chain":{"trouble":"sh","words":[`
  + `{"sounds":["sh","o","p"],"is_name":false},{"sounds":["sh","i","p"],"is_name":false},`
  + `{"sounds":["p","i","p"],"is_name":true}]}},"taps":[{"position":1,"place":1}],"step":1}]}`

test "a drill that the first release saved is read, and written the same way but for its shapes" {
  drill = json.decode<Drill>(saved_drill)
  expect showing(drill) == ["shop", "ship", "Pip"]
  expect json.encode(drill) == with_every_shape(saved_drill)
}

test "a chain that's cut keeps its place and its taps if it can, and counts each tap once" {
  var rng = random.new(1)
  var drill = json.decode<Drill>(saved_drill.replace(`"p","i","p"`, `"h","i","p"`))
  drill.set_known(Known { sounds: [:p, :i, :o, :sh] }, edit rng)
  expect showing(drill)[..3] == ["shop", "ship", "pip"] and drill.session.words_misread == 1
  expect drill.cards[0].step == 1 and drill.cards[0].taps == [Tap { position: 1, place: 1 }]

  drill.set_known(Known { sounds: [:p, :o, :sh] }, edit rng)
  expect showing(drill) == ["shop", "pop"] and drill.session.words_misread == 2
  expect drill.cards[0].step == 0 and drill.cards[0].taps == []
  expect drill.progress.shaky_sounds() == [:i, :sh]
}

test "a saved chain that breaks a rule is refused" {
  third_word = each(
    `["sh","i","p","t"]`,  // She hasn't been taught t.
    `["p","o","p"]`,       // Two sounds change.
    `["sh","o","p"]`,      // It has come before.
    `["sh","i","p","h"]`,  // It splits ph.
  )
  expect json.try_decode<Drill>(saved_drill.replace(`["p","i","p"]`, third_word)) is none
}

test "a saved chain that isn't about its trouble is refused" {
  expect json.try_decode<Drill>(saved_drill.replace(`"trouble":"sh"`, `"trouble":"o"`)) is none
}

test "a saved chain whose place is past its end is refused" {
  for (step, is_read) in [(2, true), (3, false)] {
    text = saved_drill.replace(`"step":1`, `"step":` + "{step}")
    expect (json.try_decode<Drill>(text) is not none) == is_read
  }
}

test "a saved card of any kind is read back only if its words are well divided" {
  var rng = random.new(1)
  ship = spelling("sh.i.p")
  tokens: List<sentence.Token> = [sentence.Token { word: :sounded(ship) }]
  exercise = each(
    Exercise.warm_up([:sight("the"), :sounded(ship)]),
    Exercise.sentence(sentence.Sentence { tokens, sticker: "" }),
    Exercise.chain(chain.build(ship, :i, [], edit rng)),
  )
  drill = Drill {
    known: Known { sounds: Sound.all, sight_words: ["the"] },
    cards: [Card { exercise }],
  }

  text = json.encode(drill)
  expect json.try_decode<Drill>(text) == drill
  for sounds in [`"s","h","i","p"`, `"b","i","k","e"`, `"k","n","i","t"`, `"b","i_e"`, ""] {
    expect json.try_decode<Drill>(text.replace(`["sh","i","p"]`, "[{sounds}]")) is none
  }
}

// What the README says of a child's record, kept as a plain log of each word that was counted.
data Counted { text: Text, session: Int, is_misread: Bool }

fn is_shaky_by(log: [Counted], text: Str) -> Bool {
  slip = log.last_where(it => it.text == text and it.is_misread) else return false
  not log.any(it => it.text == text and it.session > slip.session)
}

// The words that are showing, and whether the model has a tap on each.
fn words_showing(drill: Drill, taps: [(Int, Int)], session: Int) -> List<Counted> {
  var counted = List<Counted>()
  card = drill.cards.first() else return counted
  for position, text in showing(drill) {
    if card.exercise is :chain(_) and position != card.step { continue }
    counted.push(Counted { text, session, is_misread: taps.any(tap => tap.0 == position) })
  }

  counted
}

test "over several sessions, her record agrees with a plain log of what was read" {
  var rng = random.new(each(1..=6)), drill = drill_knowing([:s, :a, :t, :p, :i], edit rng)
  var log = List<Counted>(), taps = List<(Int, Int)>(), session = 0
  words = Vocabulary(drill.known).words()
  for _ in 0..150 {
    counted = words_showing(drill, taps, session)
    choice = if counted.is_empty() { 19 } else { rng.below(20) }
    if choice < 7 {
      card = copy drill.cards[0]
      position = if card.exercise is :chain(_) { card.step } else { rng.below(counted.size) }
      tap = (Int(position), rng.below(2))
      drill.toggle(Tap { position: tap.0, place: tap.1 })
      if taps.has(tap) { taps.retain(other => other != tap) } else { taps.push(tap) }
      continue
    }

    taps.clear()
    log.extend(counted.filter(it => choice < 17 or it.is_misread))
    match choice {
      17 | 18 => drill.skip(edit rng)
      19 => {
        drill.start_session(tuesday, edit rng)
        session += 1
        shaky = words.filter(word => is_shaky_by(log, word.text()))
        warm_up = if drill.cards[0].exercise is :warm_up(chosen) { copy chosen } else { [] }
        expect Set.of(warm_up).size == min(5, shaky.size) and warm_up.all(word => shaky.has(word))
      }
      else => drill.advance(edit rng)
    }

    for word in words {
      is_shaky = is_shaky_by(log, word.text())
      expect drill.progress.is_shaky(word) == is_shaky
      expect drill.progress.is_secure(word)
        == (not is_shaky and log.any(it => it.text == word.text()))
    }

    today = log.filter(it => it.session == session)
    expect drill.session.words_read == today.size
    expect drill.session.words_misread == today.count(it => it.is_misread)
  }
}

// The word at `step` of "pat, sat, spat" has a tap, and a chain from "spat" waits its turn.
fn drill_in_a_chain(step: Size) -> Drill {
  first = chain_of(:t, ["p.a.t", "s.a.t", "s.p.a.t"])
  waiting = chain_of(:p, ["s.p.a.t"])
  Drill {
    known: Known { sounds: [:s, :a, :t, :p], shapes: [:start_blend] },
    cards: [
      Card { exercise: :chain(first), taps: [Tap { position: step, place: 1 }], step },
      Card { exercise: :chain(waiting) },
    ],
  }
}

test "unticking a shape cuts the showing chain before its word, and drops one that begins with it" {
  step = each(1, 2)
  var rng = random.new(1), drill = drill_in_a_chain(step)
  drill.set_known(Known { ..drill.known, shapes: [] }, edit rng)
  expect drill.cards.size == 1 and drill.cards[0].step == 1
  expect showing(drill) == ["pat", "sat", "sap", "tap"]

  // A tap stays on a word that's kept, and goes into her record if its word is taken away.
  expect (drill.cards[0].taps.size, drill.session.words_misread)
    == if step == 1 { (1, 0) } else { (0, 1) }
}

test "a chain that had stopped goes on, once a newly ticked shape makes a word fit" {
  var rng = random.new(1), drill = Drill { known: Known { sounds: [:s, :p, :a, :n], shapes: [] } }
  trouble = Trouble { word: spelling("s.a.p"), sound: :s }
  drill.cards = queue.chains_for([trouble], drill.known, edit rng)
  expect showing(drill) == ["sap", "nap"]
  drill.set_known(Known { ..drill.known, shapes: [:start_blend] }, edit rng)
  expect showing(drill) == ["sap", "nap", "snap"]
}

fn sent_home(drill: Drill) -> List<Text> {
  drill.so_far().session.chain_for_home(drill.known).map(word => word.text())
}

// She knows every sound, and has just been shown the first word of this chain.
fn drill_at_chain(trouble: Sound, divided: [Str]) -> Drill {
  Drill {
    known: Known { sounds: Sound.all },
    session: Session { day: monday },
    cards: [queue.new_card(:chain(chain_of(trouble, divided)))],
  }
}

test "a chain goes home only once Next is pressed on its last word" {
  var rng = random.new(1), drill = drill_at_chain(:a, ["P.a.t", "s.a.t", "s.a.p"])
  for _ in 0..3 {
    expect sent_home(drill) == []
    drill.advance(edit rng)
  }

  expect sent_home(drill) == ["Pat", "sat", "sap"]
  drill.start_first_session(tuesday, edit rng)
  expect sent_home(drill) == ["Pat", "sat", "sap"]
  drill.start_session(tuesday, edit rng)
  expect sent_home(drill) == []
}

test "a tap that's left on any word of a chain keeps it from going home" {
  var rng = random.new(1), drill = drill_at_chain(:a, ["P.a.t", "s.a.t", "s.a.p"])
  (position, times) = (each(0..3), each(1, 2))
  for step in 0..3 {
    if step == position {
      for _ in 0..times { drill.toggle(Tap { position, place: 0 }) }
    }

    drill.advance(edit rng)
  }

  expect sent_home(drill).size == if times == 1 { 0 } else { 3 }
}

test "the chain for home stops before a word that's been unticked, until it's ticked again" {
  var rng = random.new(1)
  var drill = drill_at_chain(:a, ["t.a.p", "s.a.p", "s.a.t", "s.p.a.t", "p.a.t"])
  for _ in 0..5 { drill.advance(edit rng) }
  everything = copy drill.known
  for (known, expected) in [
    (Known { ..everything, shapes: [] }, "tap sap sat"),
    (Known { ..everything, shapes: [], sight_words: ["spat"] }, "tap sap sat"),
    (Known { sounds: [:t, :a, :p] }, ""),  // Only "tap" is left.
    (Known { sounds: [:s, :a, :p] }, ""),
    (everything, "tap sap sat spat pat"),
  ] {
    drill.set_known(known, edit rng)
    drill = json.decode<Drill>(json.encode(drill))
    expect sent_home(drill).join(" ") == expected
  }
}

test "a saved chain for home is read back only if its words are well divided" {
  var rng = random.new(1), drill = drill_at_chain(:i, ["h.i.p", "h.i.p.s"])
  for _ in 0..2 { drill.advance(edit rng) }
  text = json.encode(Drill { ..drill, cards: [] })
  expect sent_home(json.decode<Drill>(text.replace(`"h","i","p","s"`, `"sh","i","p"`)))
    == ["hip", "ship"]
  expect json.try_decode<Drill>(text.replace(`"h","i","p","s"`, `"s","h","i","p"`)) is none
}

// The model never looks at a card's taps or its chain. It notes each word that Next is pressed on.
test "over several sessions, the chain for home agrees with a plain log of the presses" {
  var rng = random.new(each(1..=6)), drill = drill_knowing([:s, :a, :t, :p, :e, :d], edit rng)
  var read = List<Text>(), expected = List<Text>(), changes = 0
  var places = List<Int>(), has_tap_left = false
  for _ in 0..250 {
    choice = if drill.cards.is_empty() { 19 } else { rng.below(19) }
    is_chain = choice < 19 and drill.cards[0].exercise is :chain(_)
    if choice < (if is_chain { 2 } else { 8 }) {
      place = rng.below(2)
      drill.toggle(Tap { position: read.size, place })
      if places.has(place) { places.retain(other => other != place) } else { places.push(place) }
      continue
    }

    is_card_over = choice >= 18 or not is_chain or read.size + 1 == showing(drill).size
    if choice == 19 {
      drill.start_session(tuesday, edit rng)
      expected = []
    } else if choice == 18 {
      drill.skip(edit rng)
    } else {
      if is_chain { read.push(showing(drill)[read.size]) }
      has_tap_left = has_tap_left or not places.is_empty()
      drill.advance(edit rng)
      if is_card_over and read.size >= 2 and not has_tap_left {
        expected = copy read
        changes += 1
      }
    }

    places.clear()
    if is_card_over { (read, has_tap_left) = ([], false) }
    expect sent_home(drill) == expected
  }

  expect changes >= 3
}

// One thing that the adult could untick or remove, of those that `word` needs.
fn without_something_for(word: Word, known: Known, edit rng: Rng) -> Known {
  var less = copy known
  shape = WordShape.all.first_where(it => has_shape(word.sounds(), it))
  if word is :sight(text) {
    less.set_sight_word(text, false)
    less.set_names(known.names.filter(name => name != text))
  } else if shape is some(needed) and rng.below(2) == 0 {
    less.set_shape(needed, false)
  } else {
    less.set_taught(rng.sample(word.sounds(), 1), false)
  }

  less
}

test "whatever takes a tapped card away, the first two stumbles that she can retry get chains" {
  var rng = random.new(each(1..=60)), drill = Drill.for_new_child()
  known = Known { sounds: Sound.all[..26].list(), sight_words: ["the", "my"], names: ["Maya"] }
  drill.set_known(known, edit rng)
  if each(false, true) {
    for word in rng.sample(Vocabulary(known).words(), 5) { drill.progress.note_misread(word, []) }
  }

  drill.start_session(monday, edit rng)
  words = drill.cards[0].tokens().map(token => token.word)
  less = without_something_for(words[rng.below(words.size)], known, edit rng)
  var expected = List<(Text, Sound)>(), tapped = Set<Int>()
  for position, word in words {
    for place in 0..max(1, word.sounds().size) {
      if rng.below(4) != 0 { continue }
      drill.toggle(Tap { position, place })
      tapped.add(position)
      sound = word.sounds().get(place) else continue
      if less.can_read(word) and expected.all(earlier => earlier.1 != sound) {
        expected.push((word.text(), sound))
      }
    }
  }

  drill.set_known(less, edit rng)
  chains = drill.cards.filter_map(card => match card.exercise {
    :chain(links) => some((links.words[0].text(), links.trouble))
    else => none
  })

  expect chains == expected.first_items(2)
  expect chains.is_empty() or chains.size == drill.cards.size
  expect drill.session.stickers == [] and not words.any(word => drill.progress.is_secure(word))
  expect drill.session.words_read == tapped.size and drill.session.words_misread == tapped.size
}
