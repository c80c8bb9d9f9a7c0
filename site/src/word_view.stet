// Draws a word as phonics teachers do, with a dot under each letter and a bar under each team.
import ./sentence { Token }
import ./word { Part }

pub view MarkedWord(token: Token) {
  <WordFrame token={token}>
    view part(part) {
      <span class="part" data-shape={part.shape.name}>{part.letters}</span>
    }
  </WordFrame>
}

view WordFrame(token: Token, part: view(Part)) {
  <span class="word" role="group" aria-label={token.word.text()}>
    if not token.before.is_empty() { <span class="punctuation">{token.before}</span> }
    for i, each_part in token.word.parts(is_capital: token.is_capital) key i { part(each_part) }
    if not token.after.is_empty() { <span class="punctuation">{token.after}</span> }
  </span>
}
