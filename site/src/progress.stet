// Which words a child reads securely, and which are shaky.
import json { Json }
import ./sounds { Sound }
import ./word { Word }

// How a word last went, and in which session. `missed` has the sounds that were tapped in it.
data Standing { is_shaky: Bool, session: Int, missed: List<Sound> = [] }

pub type Progress { pub readonly session: Int = 0, words: Map<Text, Standing> = Map() }

pub Progress is Json

pub fn Progress.new() -> Progress { Progress {} }

pub fn Progress.begin_session(edit self) {
  claim @session > old @session and identical(@words, old @words)

  @session += 1
}

// A word that she has never been shown is neither secure nor shaky.
pub fn Progress.is_secure(self, word: Word) -> Bool {
  claim not (result and @is_shaky(word))

  @words.get(word.text()) is some(standing) and not standing.is_shaky
}

pub fn Progress.is_shaky(self, word: Word) -> Bool {
  @words.get(word.text()) is some(standing) and standing.is_shaky
}

pub fn Progress.is_from_this_session(self, word: Word) -> Bool {
  @words.get(word.text()) is some(standing) and standing.session == @session
}

pub fn Progress.missed_in(self, word: Word) -> List<Sound> {
  @words.get(word.text())?.missed else []
}

// The sounds that were tapped in words that are still shaky, in the order of the course.
pub fn Progress.shaky_sounds(self) -> List<Sound> {
  missed = Set.of(@words.values().flat_map(standing => standing.missed))
  Sound.all.filter(sound => missed.has(sound))
}

// Reading a word right just after being corrected shows little, so a misread word stays shaky until
// it's read right in a later session.
pub fn Progress.note_right(edit self, word: Word) {
  claim @is_secure(word) == not (old @is_shaky(word) and old @is_from_this_session(word))
  claim changes_only(word, old self, self)

  if @is_shaky(word) and @is_from_this_session(word) { return }
  @words[word.text()] = Standing { is_shaky: false, session: @session }
}

pub fn Progress.note_misread(edit self, word: Word, sounds: [Sound]) {
  claim @is_shaky(word) and @is_from_this_session(word)
  claim every sound in sounds { @missed_in(word).has(sound) }
  claim changes_only(word, old self, self)

  var missed = @missed_in(word)
  for sound in sounds { missed.push_unique(sound) }
  @words[word.text()] = Standing { is_shaky: true, session: @session, missed }
}

spec fn changes_only(word: Word, before: Progress, after: Progress) -> Bool {
  after.session == before.session and every text: Text {
    text == word.text() or after.words.get(text) == before.words.get(text)
  }
}

// Every word that was secure or shaky is still one or the other.
pub spec fn forgets_nothing(before: Progress, after: Progress) -> Bool {
  every text: Text {
    if before.words.has(text) { after.words.has(text) }
  }
}
