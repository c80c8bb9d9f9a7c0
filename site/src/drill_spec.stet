// The terms in which a drill's rules are claimed. The code never calls them, so that one slip can't
// change both a rule and its check.
import ./bank
import ./card { Card, Reading, Trouble }
import ./chain { Chain, may_follow }
import ./known { Known }
import ./progress { Progress }
import ./session { Session }
import ./word { Word }

// The session keeps its date and its stickers, and no figure goes down.
pub spec fn carries_on(before: Session, after: Session) -> Bool {
  after.day == before.day
    and after.stickers.starts_with(before.stickers)
    and after.words_read >= before.words_read
    and after.words_misread >= before.words_misread
}

// She has read all of the chain for home in this session, and any other as far as she has got.
pub spec fn has_read_her_chains(session: Session, cards: [Card], progress: Progress) -> Bool {
  (if session.clean_chain is some(links) { has_read(links, links.words.size, progress) })
    and every card in cards {
      if card.exercise is :chain(links) { has_read(links, card.step, progress) }
    }
}

spec fn has_read(links: Chain, count: Int, progress: Progress) -> Bool {
  every i, word in links.words {
    if i < count { progress.is_from_this_session(:sounded(word)) }
  }
}

// Each word that she had read in this session still counts as read in it.
pub spec fn keeps_this_session(before: Progress, after: Progress) -> Bool {
  every word: Word {
    if before.is_from_this_session(word) { after.is_from_this_session(word) }
  }
}

pub spec fn secures_nothing(before: Progress, after: Progress) -> Bool {
  every word: Word {
    if after.is_secure(word) { before.is_secure(word) }
  }
}

pub spec fn has_noted_stumbles(progress: Progress, readings: [Reading]) -> Bool {
  every reading in readings {
    if reading.is_misread { has_stumbled_on(progress, reading.word) }
  }
}

spec fn has_stumbled_on(progress: Progress, word: Word) -> Bool {
  progress.is_shaky(word) and progress.is_from_this_session(word)
}

pub spec fn is_read_right(word: Word, readings: [Reading]) -> Bool {
  any reading in readings {
    reading.word.text() == word.text() and not reading.is_misread
  }
}

pub spec fn has_chain_for(cards: [Card], trouble: Trouble) -> Bool {
  any card in cards {
    card.exercise is :chain(links)
      and links.trouble == trouble.sound
      and links.words[0] == trouble.word
  }
}

pub spec fn chains_go_on(cards: [Card], known: Known) -> Bool {
  every card in cards {
    if card.exercise is :chain(links) { has_gone_all_the_way(links, known) }
  }
}

// It has six words, or else nothing in the whole bank that she can sound out could come next.
spec fn has_gone_all_the_way(links: Chain, known: Known) -> Bool {
  links.words.size >= 6 or every entry in bank.entries {
    if entry.word is :sounded(next) and not next.is_name and known.can_read(entry.word) {
      not may_follow(links.words, next, links.trouble)
    }
  }
}
