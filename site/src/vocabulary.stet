// The part of the word bank that one child can read. Sentences, chains and the take-home page get
// their words from here and nowhere else.
import ./bank { Entry }
import ./known { Known }
import ./places
import ./word { Spelling, Word }

pub type Vocabulary { pub readonly known: Known, pub readonly entries: List<Entry> }
  claim every entry in @entries { @known.can_read(entry.word) }

pub fn Vocabulary.new(known: Known) -> Vocabulary {
  claim result.known == known

  // No word that she can read is left out, and none is sounded out unless the bank divides it.
  claim every entry in bank.entries {
    if known.can_read(entry.word) { result.entries.has(entry) }
  }

  claim every entry in result.entries {
    if entry.word is :sounded(_) {
      any divided in bank.entries { divided.word == entry.word }
    }
  }

  offered = bank.entries.map(entry => as_known(entry, known)) + words_of_her_own(known)
  readable = offered.filter(entry => known.can_read(entry.word))
  Vocabulary { known, entries: readable + places.quotations(readable, known) }
}

// A word is sounded out if it can be, and otherwise has to be known by sight.
fn as_known(entry: Entry, known: Known) -> Entry {
  if known.can_read(entry.word) {
    entry
  } else {
    Entry { ..entry, word: :sight(entry.word.text()) }
  }
}

fn words_of_her_own(known: Known) -> List<Entry> {
  names = known.names.filter(text => not bank.has(text))
  others = known.sight_words.filter(text => not bank.has(text) and not names.has(text))
  names.map(text => Entry { word: :sight(text), role: :name })
    + others.map(text => Entry { word: :sight(text), role: :quoted })
}

pub fn Vocabulary.only(self, keep: pure fn(Word) -> Bool) -> Vocabulary {
  claim result.known == @known
  claim every entry in result.entries { keep(entry.word) and @entries.has(entry) }
  claim every entry in @entries {
    if keep(entry.word) { result.entries.has(entry) }
  }

  Vocabulary { known: @known, entries: @entries.filter(entry => keep(entry.word)) }
}

pub fn Vocabulary.waiting_words(self) -> List<Text> { places.waiting_words(@entries, @known) }

// Each word once, though it may have several roles.
pub fn Vocabulary.words(self) -> List<Word> {
  claim every word in result { @known.can_read(word) }
  claim every word in result {
    any entry in @entries { entry.word == word }
  }

  claim every entry in @entries { result.has(entry.word) }
  claim every later in 0..result.size {
    every earlier in 0..later { result[earlier] != result[later] }
  }

  var seen = Set<Word>(), words = List<Word>()
  for entry in @entries {
    if seen.has(entry.word) { continue }
    seen.add(entry.word)
    words.push(entry.word)
  }

  words
}

// The words that can be sounded out, leaving aside people's names.
pub fn Vocabulary.spellings(self) -> List<Spelling> {
  claim every spelling in result { @known.can_read(:sounded(spelling)) and not spelling.is_name }
  claim every entry in @entries {
    if entry.word is :sounded(spelling) and not spelling.is_name { result.has(spelling) }
  }

  var spellings = List<Spelling>()
  for word in @words() {
    if word is :sounded(spelling) and not spelling.is_name { spellings.push(spelling) }
  }

  spellings
}
