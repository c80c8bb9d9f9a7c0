// Draws the card that's being read, with a line of advice for the adult.
import ./card { Card, Tap }
import ./chain { Chain }
import ./change { change_between }
import ./saved
import ./session { sentences_in_a_session }
import ./sounds { Sound }
import ./widths
import ./word { Spelling }
import ./word_view { TappableWord }

pub view CardView(card: Card, sentence_number: Int) {
  <section class="stage">
    match card.exercise {
      :warm_up(_) => {
        <h2>"Warm-up: shaky words from before"</h2>
        <Line card={card}/>
      }
      :sentence(_) => {
        <h2>"Sentence {sentence_number} of {sentences_in_a_session}"</h2>
        <Line card={card}/>
      }
      :chain(links) => {
        <h2>"Word chain for {links.trouble.description()}"</h2>
        <ChainStep card={card} links={links}/>
      }
    }
    <Advice card={card}/>
  </section>
}

view Line(card: Card) {
  <div
    class="line"
    class.spaced={card.exercise is :warm_up(_)}
    style.--width={widths.widest(card.tokens())}
    key={card.tokens().map(token => token.text()).join(" ")}
  >
    for position, token in card.tokens() key position {
      <TappableWord
        token={token}
        tapped={card.tapped_places(position)}
        on.tap={saved.toggle(Tap { position, place: value })}
      />
    }
  </div>
}

// The words that are still to come are left blank, so that she reads just one at a time.
view ChainStep(card: Card, links: Chain) {
  <ol class="links" aria-label="The chain so far">
    for position, word in links.words key position {
      <li
        class.missed={not card.tapped_places(position).is_empty()}
        aria-current={if position == card.step { "step" }}
      >
        if position <= card.step { {word.text()} }
      </li>
    }
  </ol>

  (changed, caption) = describe_step(links.words, card.step)

  <div class="line single" style.--width={widths.widest(card.tokens())} key={card.step}>
    <TappableWord
      token={card.tokens()[card.step]}
      tapped={card.tapped_places(card.step)}
      changed={changed}
      on.tap={saved.toggle(Tap { position: card.step, place: value })}
    />
  </div>
  <p class="caption">
    {caption}
    if not card.has_more_steps() and links.words.size < chain.max_length {
      " No other word fits, so the chain stops here."
    }
  </p>
}

// Gives the place of the sound that's new at this step, if there is one, and what the adult can
// say.
fn describe_step(words: [Spelling], step: Size) -> (Int?, Text) {
  if step == 0 { return (none, "Try this word again, one sound at a time.") }

  (from, to) = (words[step - 1].sounds, words[step].sounds)
  match change_between(from, to) else panic("a chain's words are one sound apart") {
    :swap(place) => (place, describe_swap(from[place], to[place]))
    :add(place) => (place, "Add {to[place].label()}.")
    :drop(place) => (none, "Take away {from[place].label()}.")
  }
}

// Two sounds may have the same letters, and "Change oo to oo" would be no help.
fn describe_swap(from: Sound, to: Sound) -> Text {
  if from.label() == to.label() { return "Change {from.description()} to {to.description()}." }
  "Change {from.label()} to {to.label()}."
}

view Advice(card: Card) {
  live tips = tips_for(card)

  <div class="advice" role="status">
    if @tips.is_empty() { <span class="muted">"Tap any part that's misread."</span> }
    for tip in @tips { <span class="tip">{tip}</span> }
  </div>
}

fn tips_for(card: Card) -> List<Text> {
  var tips = List<Text>()
  for reading in card.readings() {
    if reading.is_misread and reading.word is :sight(text) {
      tips.push_unique("Say “{text}” together. It's read whole.")
    }

    for sound in reading.missed { tips.push_unique("{sound.picture} {sound.description()}") }
  }

  tips
}
