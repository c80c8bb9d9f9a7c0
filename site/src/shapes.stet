// The shapes that make a word harder than its sounds alone, and that a course teaches separately.
import json { Json }
import ./saying { is_short_vowel }
import ./sounds { Sound }

pub table WordShape | title: Str      | examples: Str {
  added_s           | "Added s"       | "taps, bees"
  end_blend         | "End blend"     | "ant, hand"
  start_blend       | "Start blend"   | "spin, frog"
  two_syllables     | "Two syllables" | "napkin, robin"
}

pub WordShape is Json

// Sounds count as they're ticked, so a team, x, qu or nk is one, and a silent e is none.
pub fn has_shape(sounds: [Sound], shape: WordShape) -> Bool {
  claim if shape == :added_s { result == ends_in_added_s(sounds) }
  claim if shape == :end_blend {
    result == (ends_in_blend(sounds) or has_blend_inside(sounds))
  }

  claim if shape == :start_blend {
    result == (starts_with_blend(sounds) or has_blend_inside(sounds))
  }

  claim if shape == :two_syllables {
    result == any place, sound in sounds { sound.is_vowel() and has_vowel_in(sounds, 0, place) }
  }

  if shape == :added_s { return has_added_s(sounds) }

  first_vowel = sounds.find_where(sound => sound.is_vowel()) else return false
  last_vowel = sounds.find_last_where(sound => sound.is_vowel()) else return false
  if shape == :two_syllables { return first_vowel < last_vowel }

  stem_size = if has_added_s(sounds) { sounds.size - 1 } else { sounds.size }
  consonants = if shape == :start_blend { first_vowel } else { stem_size - last_vowel - 1 }
  consonants >= 2 or has_three_consonants_between(sounds, first_vowel, last_vowel)
}

// "Nose" ends in the sound of an s, but its last letter is the silent e.
fn has_added_s(sounds: [Sound]) -> Bool {
  [.., before, :s | :s_bugs] = sounds else return false
  not is_short_vowel(before) and not before.has_silent_e()
}

fn has_three_consonants_between(sounds: [Sound], first: Size, last: Size) -> Bool {
  require last < sounds.size
  claim result == any place in first + 1..last - 2 { not has_vowel_in(sounds, place, place + 3) }

  any place in first + 1..last - 2 {
    not (sounds[place].is_vowel() or sounds[place + 1].is_vowel() or sounds[place + 2].is_vowel())
  }
}

spec fn has_vowel_in(sounds: [Sound], from: Int, to: Int) -> Bool {
  any place, sound in sounds { from <= place < to and sound.is_vowel() }
}

spec fn ends_in_added_s(sounds: [Sound]) -> Bool {
  sounds.size >= 2
    and sounds[sounds.size - 1].letters == "s"
    and sounds[sounds.size - 2].group != :silent_e
    and not is_short_vowel(sounds[sounds.size - 2])
}

spec fn ends_in_blend(sounds: [Sound]) -> Bool {
  end = if ends_in_added_s(sounds) { sounds.size - 1 } else { sounds.size }
  has_vowel_in(sounds, 0, end) and not has_vowel_in(sounds, end - 2, end)
}

spec fn starts_with_blend(sounds: [Sound]) -> Bool {
  has_vowel_in(sounds, 0, sounds.size) and not has_vowel_in(sounds, 0, 2)
}

spec fn has_blend_inside(sounds: [Sound]) -> Bool {
  any place in 0..sounds.size {
    has_vowel_in(sounds, 0, place)
      and not has_vowel_in(sounds, place, place + 3)
      and has_vowel_in(sounds, place + 3, sounds.size)
  }
}
