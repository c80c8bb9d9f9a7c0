// The take-home page itself, which looks the same on the screen as on paper.
import locale
import ./drill { Drill }
import ./progress { Progress }
import ./readiness { shaky_shapes }
import ./sentence { Sentence, Token }
import ./shapes { WordShape }
import ./sheet { Sheet }
import ./sounds { Sound }
import ./widths
import ./word { Spelling, Word }
import ./word_view { MarkedWord }

const list_columns = 4

// The page has to fit one sheet, so the drawing and the gaps give up room to what's extra on it.
// These are in ems, and the drawing also takes any room that's left over.
table Spacing | least_drawing: F64 | above_heading: F64 | below_heading: F64 | above_note: F64
    | within_note: F64 {
  roomy | 5.0 | 1.1 | 0.4 | 1.0 | 0.85
  snug  | 2.5 | 1.1 | 0.4 | 1.0 | 0.85
  tight | 1.5 | 0.5 | 0.2 | 0.5 | 0.0
}

table spacing_for(has_chain: Bool, has_shapes_to_watch: Bool) -> Spacing {
  true  | _     => :tight
  false | true  => :snug
  false | false => :roomy
}

pub view Paper(name: Str, ended: Drill, chosen: Sheet) {
  chain_words = ended.session.chain_for_home(ended.known)
  shapes_to_watch = shaky_shapes(ended.known, ended.progress)
  spacing = spacing_for(not chain_words.is_empty(), not shapes_to_watch.is_empty())
  title = if name.is_empty() { "My reading page" } else { "{name}’s reading page" }
  list_width = widths.in_columns(chosen.words.map(word => Token { word }), list_columns)

  <article
    class="paper light"
    aria-label="Take-home page"
    style.--least-drawing="{spacing.least_drawing}em"
    style.--above-heading="{spacing.above_heading}em"
    style.--below-heading="{spacing.below_heading}em"
    style.--above-note="{spacing.above_note}em"
    style.--within-note="{spacing.within_note}em"
    style.--word-gap="{widths.word_gap}em"
  >
    <header>
      <hgroup>
        <h2 style.--width={widths.of_heading(title)}>{title}</h2>
        if ended.session.day is some(day) { <p>{locale.date(day)}</p> }
      </hgroup>
      <p class="earned" aria-label="Stickers">{ended.session.stickers.join("")}</p>
    </header>
    <h3>"Read the words"</h3>
    <ul class="words" style.--columns={list_columns} style.--width={list_width}>
      for i, word in chosen.words key i {
        <li class.shaky={ended.progress.is_shaky(word)}>
          <MarkedWord token={Token { word }} missed={ended.progress.missed_in(word)}/>
        </li>
      }
    </ul>
    if not chain_words.is_empty() {
      <ChainRow words={chain_words} progress={ended.progress}/>
    }
    if not chosen.sentences.is_empty() { <Sentences lines={chosen.sentences}/> }
    <h3>"Draw the silliest thing that you read"</h3>
    <div class="drawing"></div>
    <NoteForHome to_watch={missed_on_page(ended, chosen)} shapes_to_watch={shapes_to_watch}/>
  </article>
}

fn missed_on_page(ended: Drill, chosen: Sheet) -> List<Sound> {
  missed = chosen.words.flat_map(word => ended.progress.missed_in(word))
  Sound.all.filter(sound => missed.has(sound))
}

view ChainRow(words: [Spelling], progress: Progress) {
  <h3>"Change one sound at a time"</h3>
  <ol class="chain">
    for i, spelling in words key i {
      word = Word.sounded(spelling)
      <li>
        if i > 0 { <span class="arrow" aria-hidden="true">"→"</span> }
        <span class="link" class.shaky={progress.is_shaky(word)}>
          <MarkedWord token={Token { word }} missed={progress.missed_in(word)}/>
        </span>
      </li>
    }
  </ol>
}

view Sentences(lines: [Sentence]) {
  <h3>"Read the sentences, and color a star each time"</h3>
  <ul class="sentences" style.--width={widths.with_two_wrapped(lines.map(line => line.tokens))}>
    for i, line in lines key i {
      <li>
        <span class="line">
          for j, token in line.tokens key j { <MarkedWord token={token}/> }
        </span>
        <span class="stars" aria-hidden="true">"☆☆☆"</span>
      </li>
    }
  </ul>
}

view NoteForHome(to_watch: [Sound], shapes_to_watch: [WordShape]) {
  <footer>
    <p>
      <strong>"For the grown-up at home. "</strong>
      "Each dot, bar or loop is one sound. Point to them in turn, and then say the whole word. "
      "A word with a heart is read whole. A word in a dashed box is still shaky, so give it time."
    </p>
    if not to_watch.is_empty() {
      <p class="to-watch">
        <strong>"Sounds to watch: "</strong>
        {to_watch.map(sound => sound.description()).join(", ")}
      </p>
    }
    if not shapes_to_watch.is_empty() {
      <p class="shapes-to-watch">
        <strong>"Shapes to watch: "</strong>
        {shapes_to_watch.map(shape => shape.title).join(", ")}
      </p>
    }
  </footer>
}
