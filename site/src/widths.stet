// How much room words need, in ems, so that the type can shrink until they fit. It can't be
// measured beforehand for paper, so each figure is a little more than any reading font takes.
import unicode
import ./sentence { Token }
import ./word { Part }

// This holds fifteen of the widest letters and a few hyphens. A word that needs more may wrap.
const max_word = 20.0

// The views hand these to the styles, so that what's drawn is what's counted here.
pub const part_padding = 0.035  // It's on each side of a part.
pub const min_part = 0.5
pub const word_gap = 0.5  // It's between the words of a take-home sentence.

// Bold letters are wider. In DejaVu Sans, a bold Щ takes nearly this many times its figure below.
const bold_widening = 1.16

table character_width(character: Char) -> F64 {
  'i' or 'j' or 'l' or '\'' or '’' or '.' or ',' => 0.4
  'f' or 'r' or 't' or 'I' or '-' or '!' or '?' or '“' or '”' => 0.55
  'm' or 'M' or 'W' => 1.05
  'w' or 'A'..='Z'  => 0.88
  'a'..='z'         => 0.69
  else              => 1.15
}

// An accent takes no room of its own.
fn text_width(text: Str) -> F64 {
  letters = unicode.nfkd(text).chars.list().filter(letter => unicode.char_width(letter) > 0)
  letters.sum(letter => character_width(letter))
}

fn part_width(part: Part) -> F64 { max(min_part, text_width(part.letters) + 2.0 * part_padding) }

fn token_width(token: Token) -> F64 {
  letters = token.word.parts(is_capital: token.is_capital).sum(part => part_width(part))
  text_width(token.before) + min(letters, max_word) + text_width(token.after)
}

pub fn widest(tokens: [Token]) -> F64 { tokens.map(token => token_width(token)).max() else 0.0 }

// The width of a grid that's filled a row at a time, leaving out its gaps.
pub fn in_columns(tokens: [Token], columns: Int) -> F64 {
  rows = tokens.chunks(columns)
  List.filled_by(columns, column => widest(rows.filter_map(row => row.get(column)))).sum()
}

// The width at which at most two of `lines` wrap, and those only once.
pub fn with_two_wrapped(lines: [List<Token>]) -> F64 {
  widths = lines.map(tokens => tokens.map(token => token_width(token)))
  third_longest = widths.map(words => on_one_line(words)).sorted().reversed().get(2) else 0.0
  max(third_longest, widths.map(words => on_two_lines(words)).max() else 0.0)
}

// The width at which a bold heading takes at most two lines.
pub fn of_heading(text: Str) -> F64 {
  on_two_lines(text.words().list().map(word => bold_widening * text_width(word)))
}

fn on_one_line(words: [F64]) -> F64 { words.sum() + word_gap * F64(max(0, words.size - 1)) }

fn on_two_lines(words: [F64]) -> F64 {
  var best = on_one_line(words)
  for cut in 1..words.size {
    best = min(best, max(on_one_line(words[..cut]), on_one_line(words[cut..])))
  }

  best
}
