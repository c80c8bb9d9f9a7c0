// One sitting with a child: its date, its stickers and figures, and the chain that goes home.
import json { Json }
import time
import ./card { Reading }
import ./chain { Chain }
import ./drill_spec { carries_on, has_noted_stumbles, is_read_right, keeps_this_session }
import ./known { Known }
import ./progress { Progress, forgets_nothing }
import ./word { Spelling, Word }

pub const sentences_in_a_session = 8

pub data Session {
  day: time.Date? = none,
  // There's one for each sentence that has been read.
  stickers: List<Text> = [],
  // This has the skipped sentences too, so that they don't come straight back.
  sentences_seen: List<Text> = [],
  words_read: Int = 0,
  words_misread: Int = 0,
  // The last chain of two words or more that she read to its end, with no tap left on it.
  clean_chain: Chain? = none,
}

pub Session is Json

// An earlier day's session is kept as it is, since its page may not have been printed yet.
pub type Timing = never_started | today | earlier(time.Date)

pub fn Session.timing(self, today: time.Date) -> Timing {
  day = @day else return :never_started
  if day == today { :today } else { :earlier(day) }
}

pub fn Session.is_complete(self) -> Bool { @stickers.size >= sentences_in_a_session }

// Counts these words in the figures, and puts them in her record.
pub fn Session.note(edit self, readings: [Reading], edit progress: Progress) {
  claim every reading in readings { progress.is_from_this_session(reading.word) }
  claim has_noted_stumbles(progress, readings)
  claim every word: Word {
    if progress.is_secure(word) and not (old progress).is_secure(word) {
      is_read_right(word, readings)
    }
  }

  // Nothing that was there before is lost.
  claim forgets_nothing(old progress, progress) and keeps_this_session(old progress, progress)
  claim carries_on(old self, self)

  for reading in readings {
    @words_read += 1
    if reading.is_misread {
      @words_misread += 1
      progress.note_misread(reading.word, reading.missed)
    } else {
      progress.note_right(reading.word)
    }
  }
}

// The words of the take-home page's chain, if it has one. Something may have been unticked since
// she read them, so they stop before the first that she can't sound out now.
pub fn Session.chain_for_home(self, known: Known) -> List<Spelling> {
  claim result.size != 1 and every word in result { known.can_read(:sounded(word)) }
  claim match @clean_chain {
    some(links) => links.words.starts_with(result)
    none => result.is_empty()
  }

  // Nothing is left out while she can sound it all out.
  claim if @clean_chain is some(links)
      and links.words.size >= 2
      and every word in links.words { known.can_read(:sounded(word)) } {
    result == links.words
  }

  part = @clean_chain?.readable_part(known) else return []
  if part.words.size >= 2 { part.words } else { [] }
}
