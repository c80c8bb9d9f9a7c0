// Draws a word as phonics teachers do, with a dot under each letter and a bar under each team.
import ./sentence { Token }
import ./sounds { Sound }
import ./widths
import ./word { Part }

// The sounds in `missed` are highlighted.
pub view MarkedWord(token: Token, missed: [Sound] = []) {
  <WordFrame token={token}>
    view part(part) {
      is_missed = token.word.sounds().get(part.place) is some(sound) and missed.has(sound)
      <span class="part" class.missed={is_missed} data-mark={part.mark.name}>{part.letters}</span>
    }
  </WordFrame>
}

// `tapped` has the places of the sounds that were misread, and `changed` that of a sound to point
// out.
pub view TappableWord(token: Token, tapped: [Int], changed: Int? = none, on.tap: Int) {
  <WordFrame token={token}>
    view part(part) {
      <button
        class="part plain"
        class.changed={part.place == changed}
        data-mark={part.mark.name}
        aria-label={name_of(part, token)}
        aria-pressed={tapped.has(part.place)}
        on.click={on.tap(part.place)}
      >
        {part.letters}
      </button>
    }
  </WordFrame>
}

fn name_of(part: Part, token: Token) -> Text {
  match part.mark {
    :whole_word => "sight word {token.word.text()}"
    :silent_e => "silent e in {token.word.text()}"
    else => "{part.letters} in {token.word.text()}"
  }
}

view WordFrame(token: Token, part: view(Part)) {
  <span
    class="word"
    role="group"
    aria-label={token.word.text()}
    style.--part-padding="{widths.part_padding}em"
    style.--min-part="{widths.min_part}em"
  >
    if not token.before.is_empty() { <span class="punctuation">{token.before}</span> }
    for i, each_part in token.word.parts(is_capital: token.is_capital) key i { part(each_part) }
    if not token.after.is_empty() { <span class="punctuation">{token.after}</span> }
  </span>
}
