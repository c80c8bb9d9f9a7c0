// The rule for dividing a word into sounds without cutting through a letter team. It goes by the
// letters alone, so it also refuses a word that only seems to have one, as "uphill" and "seven" do.
import ./sounds { Sound }

// English has these teams too. The course doesn't teach them, so a word with one can only be known
// by sight. Doubled letters and pairs of vowels have rules of their own.
const untaught_teams = [
  "bt", "dg", "ew", "ey", "gh", "gn", "kn", "mb", "mn", "ph", "rh", "uy", "wr",
]

pub fn is_well_divided(sounds: [Sound]) -> Bool {
  // No two neighbors together spell a team, whether or not the course teaches it.
  claim if result {
    every gap in 1..sounds.size { not spells_a_team(sounds[gap - 1], sounds[gap]) }
  }

  // A silent e is never taken from its vowel and sounded, as it is in b.a.k.e.
  claim if result { sounds[sounds.size - 1] != :e }
  claim if result {
    every place in 2..sounds.size {
      if sounds[place - 2] is :a | :i | :o | :u and sounds[place - 1].letters.size == 1 {
        sounds[place] != :e
      }
    }
  }

  // Nor is it lost for want of a letter to follow.
  claim if result { not sounds[sounds.size - 1].has_silent_e() }

  not sounds.is_empty() and every place in 0..sounds.size {
    not splits_a_team_before(sounds, place)
      and not is_stray_silent_e(sounds, place)
      and not lacks_room_for_silent_e(sounds, place)
  }
}

spec fn spells_a_team(left: Sound, right: Sound) -> Bool {
  together = left.letters + right.letters
  (left.letters.size == 1 and left.letters == right.letters)
    or (any team in Sound.all { team.letters == together })
    or any team in untaught_teams { team == together }
}

// Pairs are enough, since igh or tch can't be cut in three without cutting gh or ch.
fn splits_a_team_before(sounds: [Sound], place: Size) -> Bool {
  claim if 1 <= place < sounds.size and spells_a_team(sounds[place - 1], sounds[place]) { result }

  letters = sounds[place].letters
  if place >= 1 and run_together(sounds[place - 1].letters, letters) { return true }
  place >= 2 and sounds[place - 2].has_silent_e() and run_together("e", letters)
}

// Whether a team has letters on both sides of the gap between two pieces.
fn run_together(left: Str, right: Str) -> Bool {
  (last, first) = (left[left.size - 1], right[0])
  last == first
    or (is_vowel(last) and is_vowel(first) and left != "qu")
    or Sound.all.any(team => spans(team.letters, left, right))
    or untaught_teams.any(team => spans(team, left, right))
}

fn is_vowel(letter: u8) -> Bool { letter is 'a' | 'e' | 'i' | 'o' | 'u' }

fn spans(team: [u8], left: [u8], right: [u8]) -> Bool {
  claim if team == left + right and left.size > 0 and right.size > 0 { result }

  for cut in 1..team.size {
    invariant if team == left + right and left.size > 0 { cut <= left.size }

    if left.ends_with(team[..cut]) and right.starts_with(team[cut..]) { return true }
  }

  false
}

// Whether a silent e has been given a sound of its own, as in b.a.k.e, b.a.k.er or h.ou.s.e.s.
fn is_stray_silent_e(sounds: [Sound], place: Size) -> Bool {
  follows_vowel_and_letter =
    place >= 2 and sounds[place - 2] is :a | :e | :i | :o | :u and not sounds[place - 1].is_team()
  match sounds[place..] {
    [:e | :er, ..] if follows_vowel_and_letter => true
    [:e] => true
    [:e, :s | :s_bugs | :d] => sounds[..place].any(sound => sound.is_vowel())
    else => false
  }
}

// The e is written after the next sound, which has to be a consonant.
fn lacks_room_for_silent_e(sounds: [Sound], place: Size) -> Bool {
  sounds[place].has_silent_e() and (place == sounds.size - 1 or sounds[place + 1].is_vowel())
}
