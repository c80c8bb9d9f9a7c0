// The letter sounds that a child can be taught, in the order of a typical phonics course.
import json { Json }
import ./speech { heard }

pub table Group | title: Str {
  first         | "First sounds"
  second        | "Next sounds"
  third         | "More letters"
  last_letters  | "The rest of the alphabet"
  endings       | "Word endings"
  teams         | "Letter teams"
  silent_e      | "Silent e"
  vowel_teams   | "Vowel teams"
  vowels_and_r  | "Vowels with r"
  more_vowels   | "More vowel teams"
}

// A sound is some letters together with one way of saying them. So the oo of "moon" and the oo of
// "book" are taught apart, and so are c, k and ck.
pub table Sound | letters: Str | example: Str | picture: Str | group: Group {
  s             | "s"          | "sun"        | "🌞"         | :first
  a             | "a"          | "apple"      | "🍎"         | :first
  t             | "t"          | "tent"       | "⛺"         | :first
  p             | "p"          | "pig"        | "🐷"         | :first
  i             | "i"          | "insect"     | "🐞"         | :first
  n             | "n"          | "nut"        | "🥜"         | :first
  m             | "m"          | "map"        | "🗺️"         | :second
  d             | "d"          | "dog"        | "🐶"         | :second
  g             | "g"          | "goat"       | "🐐"         | :second
  o             | "o"          | "octopus"    | "🐙"         | :second
  c             | "c"          | "cat"        | "🐱"         | :second
  k             | "k"          | "key"        | "🔑"         | :second
  e             | "e"          | "egg"        | "🥚"         | :third
  u             | "u"          | "up"         | "⬆️"         | :third
  r             | "r"          | "rat"        | "🐀"         | :third
  h             | "h"          | "hat"        | "🎩"         | :third
  b             | "b"          | "bus"        | "🚌"         | :third
  f             | "f"          | "fox"        | "🦊"         | :third
  l             | "l"          | "leg"        | "🦵"         | :third
  j             | "j"          | "jet"        | "✈️"         | :last_letters
  v             | "v"          | "van"        | "🚐"         | :last_letters
  w             | "w"          | "web"        | "🕸️"         | :last_letters
  x             | "x"          | "box"        | "📦"         | :last_letters
  y             | "y"          | "yum"        | "😋"         | :last_letters
  z             | "z"          | "zebra"      | "🦓"         | :last_letters
  qu            | "qu"         | "queen"      | "👑"         | :last_letters
  s_bugs        | "s"          | "bugs"       | "🐛"         | :endings
  ck            | "ck"         | "duck"       | "🦆"         | :endings
  ff            | "ff"         | "puff"       | "💨"         | :endings
  ll            | "ll"         | "bell"       | "🔔"         | :endings
  ss            | "ss"         | "dress"      | "👗"         | :endings
  zz            | "zz"         | "buzz"       | "🐝"         | :endings
  tch           | "tch"        | "witch"      | "🧙"         | :endings
  sh            | "sh"         | "ship"       | "🚢"         | :teams
  ch            | "ch"         | "chick"      | "🐤"         | :teams
  th            | "th"         | "thumb"      | "👍"         | :teams
  th_this       | "th"         | "this"       | "👉"         | :teams
  wh            | "wh"         | "whale"      | "🐳"         | :teams
  ng            | "ng"         | "ring"       | "💍"         | :teams
  nk            | "nk"         | "wink"       | "😉"         | :teams
  a_e           | "a"          | "cake"       | "🎂"         | :silent_e
  i_e           | "i"          | "bike"       | "🚲"         | :silent_e
  o_e           | "o"          | "bone"       | "🦴"         | :silent_e
  u_e           | "u"          | "cube"       | "🧊"         | :silent_e
  ai            | "ai"         | "snail"      | "🐌"         | :vowel_teams
  ay            | "ay"         | "play"       | "⚽"         | :vowel_teams
  ee            | "ee"         | "tree"       | "🌳"         | :vowel_teams
  ea            | "ea"         | "leaf"       | "🍃"         | :vowel_teams
  igh           | "igh"        | "light"      | "💡"         | :vowel_teams
  oa            | "oa"         | "boat"       | "⛵"         | :vowel_teams
  ow_snow       | "ow"         | "snow"       | "⛄"         | :vowel_teams
  ar            | "ar"         | "star"       | "⭐"         | :vowels_and_r
  or_corn       | "or"         | "corn"       | "🌽"         | :vowels_and_r
  er            | "er"         | "fern"       | "🌿"         | :vowels_and_r
  ir            | "ir"         | "bird"       | "🐦"         | :vowels_and_r
  ur            | "ur"         | "surf"       | "🏄"         | :vowels_and_r
  oo            | "oo"         | "moon"       | "🌙"         | :more_vowels
  oo_book       | "oo"         | "book"       | "📖"         | :more_vowels
  ow            | "ow"         | "cow"        | "🐮"         | :more_vowels
  ou            | "ou"         | "cloud"      | "☁️"         | :more_vowels
  oi            | "oi"         | "coin"       | "💰"         | :more_vowels
  oy            | "oy"         | "toy"        | "🧸"         | :more_vowels
  aw            | "aw"         | "paw"        | "🐾"         | :more_vowels
}

pub Sound is Json

pub fn Group.sounds(self) -> List<Sound> { Sound.all.filter(sound => sound.group == self) }

// The e of such a sound is written after the sound that follows it, as in "cake".
pub fn Sound.has_silent_e(self) -> Bool { @group == :silent_e }

pub fn Sound.is_team(self) -> Bool { @letters.size > 1 }

pub fn Sound.is_vowel(self) -> Bool { @letters[0] is 'a' | 'e' | 'i' | 'o' | 'u' }

// These are taught as one piece, but the ear hears two sounds in each: ks, kw and ngk.
pub fn Sound.is_double(self) -> Bool {
  claim result == (heard(self).size != 1)

  self is :x | :qu | :nk
}

// How a teacher writes the sound, as in "sh" or "a_e".
pub fn Sound.label(self) -> Text {
  if @has_silent_e() { "{@letters}_e" } else { @letters }
}

// The label alone doesn't tell the two kinds of oo apart.
pub fn Sound.description(self) -> Text { "{@label()} as in {@example}" }

pub fn Sound.is_said_like(self, other: Sound) -> Bool {
  claim result == (heard(self) == heard(other))

  first_spelling(self) == first_spelling(other)
}

// Where several spellings are said alike, this gives the one that's taught first.
fn first_spelling(sound: Sound) -> Sound {
  match sound {
    :k | :ck => :c
    :ff => :f
    :ll => :l
    :ss => :s
    :s_bugs | :zz => :z
    :wh => :w
    :tch => :ch
    :ai | :ay => :a_e
    :ea => :ee
    :igh => :i_e
    :oa | :ow_snow => :o_e
    :ir | :ur => :er
    :ou => :ow
    :oy => :oi
    else => sound
  }
}
