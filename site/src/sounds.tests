// These are the spellings that are said alike, written out by hand.
const alike: List<List<Sound>> = [
  [:c, :k, :ck], [:f, :ff], [:l, :ll], [:s, :ss], [:z, :zz, :s_bugs], [:w, :wh], [:ch, :tch],
  [:a_e, :ai, :ay], [:ee, :ea], [:i_e, :igh], [:o_e, :oa, :ow_snow], [:er, :ir, :ur], [:ow, :ou],
  [:oi, :oy],
]

test "just the spellings that are said alike count as the same sound" {
  for a in Sound.all {
    for b in Sound.all {
      expect a.is_said_like(b) == (a == b or alike.any(set => set.has(a) and set.has(b)))
    }
  }
}
