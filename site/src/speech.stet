// How each letter sound is said aloud. Only claims use this. It's written apart from `is_double`
// and `is_said_like` on purpose, so that a slip in either of those is caught.
import ./sounds { Sound }

// As in phonics teaching, a long vowel or a vowel with r is one sound.
pub type Phoneme =
  | b
  | ch
  | d
  | f
  | g
  | h
  | j
  | k
  | l
  | m
  | n
  | ng
  | p
  | r
  | s
  | sh
  | t
  | th
  | voiced_th
  | v
  | w
  | y
  | z
  | short_a
  | short_e
  | short_i
  | short_o
  | short_u
  | short_oo
  | long_a
  | long_e
  | long_i
  | long_o
  | long_u
  | long_oo
  | ar
  | er
  | or_corn
  | aw
  | ow
  | oy

pub spec fn heard(sound: Sound) -> [Phoneme] {
  opaque

  match sound {
    :x => [:k, :s]
    :qu => [:k, :w]
    :nk => [:ng, :k]
    :b => [:b]
    :ch | :tch => [:ch]
    :d => [:d]
    :f | :ff => [:f]
    :g => [:g]
    :h => [:h]
    :j => [:j]
    :c | :k | :ck => [:k]
    :l | :ll => [:l]
    :m => [:m]
    :n => [:n]
    :ng => [:ng]
    :p => [:p]
    :r => [:r]
    :s | :ss => [:s]
    :sh => [:sh]
    :t => [:t]
    :th => [:th]
    :th_this => [:voiced_th]
    :v => [:v]
    :w | :wh => [:w]
    :y => [:y]
    :z | :zz | :s_bugs => [:z]
    :a => [:short_a]
    :e => [:short_e]
    :i => [:short_i]
    :o => [:short_o]
    :u => [:short_u]
    :oo_book => [:short_oo]
    :a_e | :ai | :ay => [:long_a]
    :ee | :ea => [:long_e]
    :i_e | :igh => [:long_i]
    :o_e | :oa | :ow_snow => [:long_o]
    :u_e => [:long_u]
    :oo => [:long_oo]
    :ar => [:ar]
    :er | :ir | :ur => [:er]
    :or_corn => [:or_corn]
    :aw => [:aw]
    :ow | :ou => [:ow]
    :oi | :oy => [:oy]
  }
}

pub spec fn spoken(word: [Sound]) -> [Phoneme] { word.flat_map(sound => heard(sound)) }

// Whether a listener hears just one sound swapped, added or taken away.
pub spec fn is_heard_one_apart(a: [Phoneme], b: [Phoneme]) -> Bool {
  is_heard_swapped(a, b) or is_heard_added(a, b) or is_heard_added(b, a)
}

pub spec fn is_heard_swapped(a: [Phoneme], b: [Phoneme]) -> Bool {
  a.size == b.size and any at in 0..a.size {
    a[at] != b[at] and a[..at] == b[..at] and a[at + 1..] == b[at + 1..]
  }
}

pub spec fn is_heard_added(short: [Phoneme], long: [Phoneme]) -> Bool {
  any at in 0..long.size { short == long[..at] + long[at + 1..] }
}
