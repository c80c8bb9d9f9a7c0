// What it means for two words to differ by exactly one sound.
import ./sounds { Sound }
import ./speech { heard, is_heard_added, is_heard_one_apart, is_heard_swapped, spoken }

// Each case has the place where the two words first differ.
pub type Change = swap(Size) | add(Size) | drop(Size)

pub spec fn is_one_sound_apart(a: [Sound], b: [Sound]) -> Bool {
  has_one_swapped(a, b) or has_one_more(a, b) or has_one_more(b, a)
}

spec fn has_one_swapped(a: [Sound], b: [Sound]) -> Bool {
  any place in 0..a.size { is_swap_at(a, b, place) }
}

spec fn is_swap_at(a: [Sound], b: [Sound], place: Int) -> Bool {
  a.size == b.size
    and 0 <= place < a.size
    and heard(a[place]).size == 1
    and heard(b[place]).size == 1
    and heard(a[place]) != heard(b[place])
    and every other in 0..a.size { other == place or a[other] == b[other] }
}

spec fn has_one_more(short: [Sound], long: [Sound]) -> Bool {
  any place in 0..long.size { is_extra_at(short, long, place) }
}

spec fn is_extra_at(short: [Sound], long: [Sound], place: Int) -> Bool {
  long.size == short.size + 1
    and 0 <= place < long.size
    and heard(long[place]).size == 1
    and (every earlier in 0..place { short[earlier] == long[earlier] })
    and (every later in place..short.size { short[later] == long[later + 1] })
}

// "See" to "sea" changes no sound, and "fox" to "fog" changes two, so neither counts.
fn is_heard_as_one_change(from: Sound, to: Sound) -> Bool {
  claim if result { from != to }

  not from.is_said_like(to) and not from.is_double() and not to.is_double()
}

pub fn change_between(from: [Sound], to: [Sound]) -> Change? {
  claim (result is not none) == is_one_sound_apart(from, to)

  // The adult is pointed to the sound that changed.
  claim match result {
    some(:swap(at)) => at < to.size and to == from[..at] + [to[at]] + from[at + 1..]
    some(:add(at)) => at < to.size and from == to[..at] + to[at + 1..]
    some(:drop(at)) => at < from.size and to == from[..at] + from[at + 1..]
    none => true
  }

  place = first_difference(from, to)
  if from.size == to.size {
    if place < from.size and is_swapped_at(from, to, place) { return :swap(place) }
  } else if to.size == from.size + 1 {
    if is_added_at(from, to, place) { return :add(place) }
  } else if from.size == to.size + 1 {
    if is_added_at(to, from, place) { return :drop(place) }
  }

  none
}

fn is_swapped_at(from: [Sound], to: [Sound], place: Size) -> Bool {
  is_heard_as_one_change(from[place], to[place]) and from[place + 1..] == to[place + 1..]
}

fn is_added_at(short: [Sound], long: [Sound], place: Size) -> Bool {
  not long[place].is_double() and short[place..] == long[place + 1..]
}

fn first_difference(a: [Sound], b: [Sound]) -> Size {
  claim result <= min(a.size, b.size)
  claim every place in 0..result { a[place] == b[place] }
  claim if result < min(a.size, b.size) { a[result] != b[result] }

  var place = 0
  while place < a.size and place < b.size and a[place] == b[place] { place += 1 }
  place
}

// However two neighbors are spelled, a child who says them hears exactly one change.
pub proof fn one_change_is_heard(from: [Sound], to: [Sound]) {
  require is_one_sound_apart(from, to)
  claim is_heard_one_apart(spoken(from), spoken(to))

  prove every place in 0..from.size {
    if is_swap_at(from, to, place) { is_heard_swapped(spoken(from), spoken(to)) }
  } by {
    swap_is_heard(from, to, place)  // The sounds on each side of it are heard as before.
  }

  prove every place in 0..to.size {
    if is_extra_at(from, to, place) { is_heard_added(spoken(from), spoken(to)) }
  } by {
    extra_is_heard(from, to, place)
  }

  // Taking a sound away is adding one, the other way round.
  prove every place in 0..from.size {
    if is_extra_at(to, from, place) { is_heard_added(spoken(to), spoken(from)) }
  } by {
    extra_is_heard(to, from, place)  // So the words change places.
  }
}

proof fn swap_is_heard(a: [Sound], b: [Sound], place: Int) {
  require is_swap_at(a, b, place)
  claim is_heard_swapped(spoken(a), spoken(b))

  spoken_around(a, place)
}

proof fn extra_is_heard(short: [Sound], long: [Sound], place: Int) {
  require is_extra_at(short, long, place)
  claim is_heard_added(spoken(short), spoken(long))

  prove short == long[..place] + long[place + 1..]

  spoken_around(long, place)
  at = spoken(long[..place]).size
  prove spoken(short) == spoken(long)[..at] + spoken(long)[at + 1..]
}

proof fn spoken_around(word: [Sound], place: Int) {
  require 0 <= place < word.size
  claim spoken(word) == spoken(word[..place]) + heard(word[place]) + spoken(word[place + 1..])
}
