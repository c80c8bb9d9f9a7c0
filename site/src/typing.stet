// Tidies the words and names that an adult types or pastes.
import unicode
import ./bank
import ./word { capitalized }

// "Said, WAS, TV" gives "said", "was" and "TV".
pub fn typed_sight_words(typed: Str) -> List<Text> { words_in(typed).map(text => as_spelled(text)) }

// "zoë; McKay" gives "Zoë" and "McKay".
pub fn typed_names(typed: Str) -> List<Text> { words_in(typed).map(text => capitalized(text)) }

// The page only knows better than the adult if it has the word. The bank has each that has a box.
fn as_spelled(typed: Text) -> Text {
  small = unicode.lower(typed)
  if small == "i" or small.starts_with("i'") { return capitalized(small) }
  if bank.has(small) { small } else { typed }
}

const joiners = ascii_set("'-")

// A word is a run of letters, which may have an apostrophe or a hyphen inside it.
fn words_in(typed: Str) -> List<Text> {
  var spaced = "", is_letter = false
  for character in with_letters_apart(typed).replace("’", "'").replace("‘", "'").chars {
    if character is '\u{ad}' | '\u{2060}' { continue }  // These only say where a line may break.
    is_letter = unicode.is_letter(character) or (is_letter and adds_to_a_letter(character))
    spaced.push_char(if is_letter or character is '\'' | '-' { character } else { ' ' })
  }

  var words = List<Text>()
  for run in spaced.words() {
    word = run.trim_chars(joiners)
    if not word.is_empty() { words.push(word) }
  }

  words
}

// Text from a PDF may have ff, fi, fl, ffi, ffl or st as one character.
pub fn with_letters_apart(text: Str) -> Text {
  var apart = ""
  for letter in text.chars {
    apart += if letter is '\u{fb00}'..='\u{fb06}' { unicode.nfkc("{letter}") } else { "{letter}" }
  }

  apart
}

// An accent or a vowel sign may be a character of its own, and some scripts have invisible joiners.
fn adds_to_a_letter(character: Char) -> Bool {
  unicode.mark_category(character) is not none or character is '\u{200c}' | '\u{200d}'
}
