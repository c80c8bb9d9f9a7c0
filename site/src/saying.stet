// The rule that refuses sounds which have a word's letters, but that English wouldn't say there.
// It knows three such mistakes, and can't tell how every word is said.
import ./sounds { Sound }
import ./speech { heard }

pub fn can_be_said(sounds: [Sound]) -> Bool {
  // The y of "yum" needs a vowel after it, so it isn't the y of "candy".
  spec has_stray_y = any place, sound in sounds {
    sound == :y and not (place + 1 < sounds.size and sounds[place + 1].is_vowel())
  }

  // A word doesn't end in a short vowel, so the i of "hi" isn't that of "insect".
  spec ends_short = sounds.last() is some(last) and is_heard_short(last)

  // The s of "legs" is that of "bugs", and the s of "cats" isn't.
  spec has_wrong_s =
    sounds.size >= 2 and is_wrong_s(sounds[sounds.size - 2], sounds[sounds.size - 1])

  claim result == not (has_stray_y or ends_short or has_wrong_s)

  every place, sound in sounds {
    match sounds.get(place + 1) {
      some(next) => sound != :y or next.is_vowel()
      none => sound != :y
        and not is_short_vowel(sound)
        and (place == 0 or can_end(sounds[place - 1], sound))
    }
  }
}

// After a short vowel or before a silent e it may be either s, as in "gas", "has", "chase" and
// "rose".
fn can_end(before: Sound, last: Sound) -> Bool {
  claim result == not is_wrong_s(before, last)

  last is not :s | :s_bugs
    or is_short_vowel(before)
    or before.has_silent_e()
    or s_after(before) == last
}

pub fn is_short_vowel(sound: Sound) -> Bool {
  claim result == is_heard_short(sound)

  sound is :a | :e | :i | :o | :u | :oo_book
}

// An added s is said as in "cats" or as in "bugs". After a hiss it would need a syllable of its
// own.
pub fn s_after(last: Sound) -> Sound? {
  match last {
    :s | :ss | :s_bugs | :z | :zz | :x | :sh | :ch | :tch => none
    :p | :t | :c | :k | :ck | :f | :ff | :th | :nk => :s
    else => :s_bugs
  }
}

spec fn is_heard_short(sound: Sound) -> Bool {
  heard(sound).last() is some(:short_a | :short_e | :short_i | :short_o | :short_u | :short_oo)
}

spec fn is_wrong_s(before: Sound, last: Sound) -> Bool {
  if last is not :s | :s_bugs or is_heard_short(before) or before.has_silent_e() { return false }
  match heard(before).last() {
    some(:s | :z | :sh | :ch) => true
    some(:p | :t | :k | :f | :th) => last != :s
    else => last != :s_bugs
  }
}
