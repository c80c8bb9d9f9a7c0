// Makes the cards that wait their turn in a drill, and mends them when the ticks change.
import random { Rng }
import ./card { Card, Exercise, Trouble }
import ./chain
import ./drill_spec { chains_go_on, has_chain_for }
import ./known { Known }
import ./vocabulary { Vocabulary }

pub fn new_card(take exercise: Exercise) -> Card { Card { exercise: checked(exercise) } }

// The build has checked every word of the bank, but the prover can't follow that into a constant.
fn checked(take exercise: Exercise) -> Exercise {
  if not exercise.keeps_teams_whole() { panic("a word splits a letter team") }
  exercise
}

pub fn chains_for(troubles: [Trouble], known: Known, edit rng: Rng) -> List<Card> {
  proved require every trouble in troubles { known.can_read(:sounded(trouble.word)) }
  claim every trouble in troubles { has_chain_for(result, trouble) }
  claim chains_go_on(result, known)
  claim every card in result { card.step == 0 and card.exercise.is_readable(known) }

  var cards = List<Card>()
  for trouble in troubles {
    built = chain.build(trouble.word, trouble.sound, Vocabulary(known).spellings(), edit rng)
    cards.push(new_card(:chain(built)))
  }

  cards
}

// What's left of `cards` once the ticks have changed to `known`.
pub fn kept(cards: [Card], known: Known) -> List<Card> {
  cards.filter_map(card => worth_keeping(card, known))
}

// Whether she can go on reading just where she was. She can't if the card goes, or if it's a chain
// that's cut before the word that she had reached.
pub fn keeps_her_place(card: Card, known: Known) -> Bool {
  worth_keeping(card, known) is some(part) and part.step == card.step
}

// A sentence that has no taps is replaced, so that newly ticked sounds are used at once.
fn worth_keeping(card: Card, known: Known) -> Card? {
  is_untouched_sentence = card.exercise is :sentence(_) and card.taps.is_empty()
  if is_untouched_sentence { none } else { card.readable_part(known) }
}

// A chain that was cut, or that had stopped short, may now have somewhere to go.
pub fn continue_chains(edit cards: [Card], known: Known, edit rng: Rng) {
  claim chains_go_on(cards, known)

  for i in 0..cards.size {
    :chain(links) = cards[i].exercise else continue
    if links.words.size >= chain.max_length { continue }
    longer = Exercise.chain(links.continued(Vocabulary(known).spellings(), edit rng))
    cards[i].exercise = checked(longer)
  }
}
