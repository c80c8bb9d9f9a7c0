// One child's drill: what she knows, how she's doing, and what she reads next.
import json { Json }
import random { Rng }
import time
import ./card { Card, Exercise, Tap, Trouble }
import ./drill_spec {
  carries_on, chains_go_on, has_chain_for, has_noted_stumbles, has_read_her_chains, is_read_right,
  secures_nothing,
}
import ./known { Known, nothing_ticked }
import ./leaning
import ./progress { Progress, forgets_nothing }
import ./queue
import ./session { Session }
import ./vocabulary { Vocabulary }
import ./word { Word }

const max_warm_up_words = 5

// The first card is the one that's showing, and any others are chains that wait their turn.
pub type Drill {
  pub readonly known: Known = Known {},
  pub readonly progress: Progress = Progress(),
  pub readonly session: Session = Session {},
  pub readonly cards: List<Card> = [],
}
  // She is never shown a word that she hasn't the means to read, even if a sound or a shape is
  // unticked midway.
  claim every card in @cards { card.exercise.is_readable(@known) }
  // Nor one that splits a team. A saved word doesn't come through `Spelling.of`, and is checked
  // only by this.
  claim every card in @cards { card.exercise.keeps_teams_whole() }
  claim if @session.clean_chain is some(links) { Exercise.chain(links).keeps_teams_whole() }
  // A chain is always at one of its words.
  claim every card in @cards {
    if card.exercise is :chain(links) { card.step < links.words.size }
  }
  // No chain stops while a word would fit. This isn't asked of a saved drill, which could then be
  // made unreadable by adding a word to the bank.
  claim every pub method {
    if chains_go_on(old @cards, old @known) { chains_go_on(@cards, @known) }
  }
  // Skipping, ticking and starting afresh never make a word secure.
  claim every pub method except [advance] { secures_nothing(old @progress, @progress) }
  // However the reading goes, it never ticks or unticks a sound or a shape.
  claim every pub method except [set_known] { @known == old @known }
  // A word that's in her record stays there, from one session to the next.
  claim every pub method { forgets_nothing(old @progress, @progress) }
  // A session only ends when another is started, whatever day it is.
  claim every pub method except [start_session] {
    if old @session.day is not none {
      @progress.session == old @progress.session and carries_on(old @session, @session)
    }
  }
  // Only Next and a new session change which chain goes home.
  claim every pub method except [advance, start_session, start_first_session] {
    @session.clean_chain == old @session.clean_chain
  }
  // No word goes home in a chain unless she has read it in this session.
  claim every pub method {
    if has_read_her_chains(old @session, old @cards, old @progress) {
      has_read_her_chains(@session, @cards, @progress)
    }
  }

pub Drill is Json

pub fn Drill.for_new_child() -> Drill { Drill { known: nothing_ticked } }

// A child who was saved with no drill is from before there were shapes, and so has them all.
pub fn Drill.from_before_shapes() -> Drill { Drill {} }

pub fn Drill.set_known(edit self, known: Known, edit rng: Rng) {
  claim @known == known and chains_go_on(@cards, known)

  // A stumble keeps its chain for as long as she can sound out the word that it was in.
  claim every card in old @cards {
    if card.exercise is :chain(links) and known.can_read(:sounded(links.words[0])) {
      has_chain_for(@cards, Trouble { word: links.words[0], sound: links.trouble })
    }
  }

  // That's so even if its card is taken away before Next is pressed.
  claim if (old @cards).first() is some(read) and not read.exercise.is_readable(known) {
    every trouble in read.troubles(known) { has_chain_for(@cards, trouble) }
  }

  var cards = queue.kept(@cards, known)
  queue.continue_chains(edit cards, known, edit rng)

  // If she keeps her place, her taps stay on the card and wait for Next. If she doesn't, Next will
  // never be pressed on those words, so their taps count now and their chains follow.
  if @cards.first() is some(showing) and not queue.keeps_her_place(showing, known) {
    cards += queue.chains_for(showing.troubles(known), known, edit rng)
    @set_card_aside()
  }

  @cards = cards
  @known = known
  @deal(edit rng)
}

// Unlike `start_session`, this can't end a session, so the page may call it unasked.
pub fn Drill.start_first_session(edit self, today: time.Date, edit rng: Rng) {
  claim if old @session.day is none { @session.day == today } else { @session == old @session }

  if @session.day is none { @start_session(today, edit rng) }
}

pub fn Drill.start_session(edit self, today: time.Date, edit rng: Rng) {
  claim @session.clean_chain is none and has_read_her_chains(@session, @cards, @progress)

  @set_card_aside()
  @cards.clear()
  @progress.begin_session()
  @session = Session { day: today }

  shaky = Vocabulary(@known).only(word => @progress.is_shaky(word)).words()
  warm_up = rng.sample(shaky, max_warm_up_words)
  if not warm_up.is_empty() { @cards.push(queue.new_card(:warm_up(warm_up))) }
  @deal(edit rng)
}

pub fn Drill.toggle(edit self, tap: Tap) {
  // The tap goes on the card that's showing, or is taken off it.
  claim if (old @cards).first() is some(card) and card.is_being_read(tap.position) {
    @cards[0].taps.has(tap) != card.taps.has(tap)
  }

  if edit @cards.first() is some(card) { card.toggle(tap) }
}

// Counts what has just been read, and moves on to the next word of a chain, or the next card.
pub fn Drill.advance(edit self, edit rng: Rng) {
  // A tapped word is shaky, even if the same word was read right elsewhere on the card.
  claim if (old @cards).first() is some(read) { has_noted_stumbles(@progress, read.readings()) }

  // A word only becomes secure by being read without a tap.
  claim every word: Word {
    if @progress.is_secure(word) and not (old @progress).is_secure(word) {
      (old @cards).first() is some(read) and is_read_right(word, read.readings())
    }
  }

  // Each of a card's troubles gets its chain.
  claim if (old @cards).first() is some(read) {
    every trouble in read.troubles(@known) { has_chain_for(@cards, trouble) }
  }

  // A chain goes home just if this was the last of its two or more words, and it has no tap.
  claim if (old @cards).first() is some(read)
      and read.exercise is :chain(links)
      and 1 <= read.step == links.words.size - 1
      and read.taps == [] {
    @session.clean_chain == links
  } else {
    @session.clean_chain == old @session.clean_chain
  }

  card = copy (@cards.first() else return)
  @session.note(card.readings(), edit @progress)

  prove if card.exercise is :chain(links) {
    @progress.is_from_this_session(:sounded(links.words[card.step]))
  }

  if card.has_more_steps() {
    @cards[0].step += 1
    return
  }

  @remove_card()
  if card.exercise is :sentence(read) { @session.stickers.push(read.sticker) }
  if card.finished_clean_chain() is some(links) { @session.clean_chain = links }
  @cards += queue.chains_for(card.troubles(@known), @known, edit rng)
  @deal(edit rng)
}

pub fn Drill.skip(edit self, edit rng: Rng) {
  claim if (old @cards).first() is some(read) { has_noted_stumbles(@progress, read.readings()) }

  @set_card_aside()
  @deal(edit rng)
}

// The drill as it would stand if the reading stopped here.
pub fn Drill.so_far(self) -> Drill {
  claim result.known == @known and secures_nothing(@progress, result.progress)
  claim forgets_nothing(@progress, result.progress)
  claim result.session.clean_chain == @session.clean_chain
  claim if @cards.first() is some(read) { has_noted_stumbles(result.progress, read.readings()) }

  var stopped = copy self
  stopped.set_card_aside()
  stopped
}

// A tapped word counts as misread, but the card's other words may never have been read at all.
fn Drill.set_card_aside(edit self) {
  claim if (old @cards).first() is some(read) { has_noted_stumbles(@progress, read.readings()) }
  claim secures_nothing(old @progress, @progress)

  card = @cards.first() else return
  @session.note(card.readings().filter(reading => reading.is_misread), edit @progress)
  @remove_card()
}

fn Drill.remove_card(edit self) {
  card = @cards.remove(0)
  if card.exercise is :sentence(seen) { @session.sentences_seen.push(seen.text()) }
}

pub fn Drill.is_due_a_sentence(self) -> Bool { @cards.is_empty() and not @session.is_complete() }

// Composes the next sentence, if one is due and she knows enough for one.
pub fn Drill.deal(edit self, edit rng: Rng) {
  claim @cards == old @cards
    or (old @cards.is_empty() and @cards.all(card => card.exercise is :sentence(_)))

  // Read may call this unasked, so it leaves her session and her record as they are.
  claim @session == old @session and identical(@progress, old @progress)

  if not @is_due_a_sentence() { return }
  composed = leaning.next_sentence(@known, @progress, @session.sentences_seen, edit rng)
  if composed is some(next) { @cards.push(queue.new_card(:sentence(next))) }
}
