// What it means for two words to differ by exactly one sound.
import ./sounds { Sound }

// Each case has the place where the two words first differ.
pub type Change = swap(Size) | add(Size) | drop(Size)

pub spec fn is_one_sound_apart(a: [Sound], b: [Sound]) -> Bool {
  has_one_swapped(a, b) or has_one_more(a, b) or has_one_more(b, a)
}

spec fn has_one_swapped(a: [Sound], b: [Sound]) -> Bool {
  a.size == b.size and any place in 0..a.size {
    is_heard_as_one_change(a[place], b[place])
      and every other in 0..a.size { other == place or a[other] == b[other] }
  }
}

spec fn has_one_more(short: [Sound], long: [Sound]) -> Bool {
  long.size == short.size + 1 and any place in 0..long.size {
    not long[place].is_double()
      and (every earlier in 0..place { short[earlier] == long[earlier] })
      and (every later in place..short.size { short[later] == long[later + 1] })
  }
}

// "See" to "sea" changes no sound, and "fox" to "fog" changes two, so neither counts.
fn is_heard_as_one_change(from: Sound, to: Sound) -> Bool {
  claim if result { from != to }

  not from.is_said_like(to) and not from.is_double() and not to.is_double()
}

pub fn change_between(from: [Sound], to: [Sound]) -> Change? {
  claim (result is not none) == is_one_sound_apart(from, to)

  place = first_difference(from, to)
  if from.size == to.size {
    if place < from.size and is_swapped_at(from, to, place) { return :swap(place) }
  } else if to.size == from.size + 1 {
    if is_added_at(from, to, place) { return :add(place) }
  } else if from.size == to.size + 1 {
    if is_added_at(to, from, place) { return :drop(place) }
  }

  none
}

fn is_swapped_at(from: [Sound], to: [Sound], place: Size) -> Bool {
  is_heard_as_one_change(from[place], to[place]) and from[place + 1..] == to[place + 1..]
}

fn is_added_at(short: [Sound], long: [Sound], place: Size) -> Bool {
  not long[place].is_double() and short[place..] == long[place + 1..]
}

fn first_difference(a: [Sound], b: [Sound]) -> Size {
  claim result <= min(a.size, b.size)
  claim every place in 0..result { a[place] == b[place] }
  claim if result < min(a.size, b.size) { a[result] != b[result] }

  var place = 0
  while place < a.size and place < b.size and a[place] == b[place] { place += 1 }
  place
}
