// Works out which words have a place in some sentence, so that a sight word with none is quoted.
import random
import ./bank { Entry }
import ./known { Known }
import ./patterns { Want, max_words, suits, wants_met_by }

// What each word of a sentence has to be, from left to right.
type Frame = List<Want>

// The entries that meet each want.
type Choices = Map<Want, List<Entry>>

const any_quotation = Entry { word: :sight(""), role: :quoted }

// Every frame that the patterns give, under each of its wants. The short ones come first, since
// they're the quickest to try.
const frames_with: Map<Want, List<Frame>> = index_frames()

fn index_frames() -> Map<Want, List<Frame>> {
  wants = Set.of((bank.entries + [any_quotation]).flat_map(entry => wants_met_by(entry)))
  var rng = random.new(1), index = Map<Want, List<Frame>>()
  ways = patterns.all.flat_map(pattern => patterns.expand(pattern, wants, edit rng))
  for slots in ways.filter(way => way.size <= max_words).sorted_by(way => way.size) {
    frame = slots.map(slot => slot.want)
    for want in frame { index.get_or_insert(want, []).push_unique(frame) }
  }

  index
}

// An entry to quote for each word on her list that wouldn't otherwise come up, if she can quote.
pub fn quotations(entries: [Entry], known: Known) -> List<Entry> {
  claim every quotation in result {
    quotation.role == :quoted and known.knows_by_sight(quotation.word.text())
  }

  claim every quotation in result {
    any entry in entries { entry.word == quotation.word }
  }

  if known.sight_words.is_empty() and known.names.is_empty() { return [] }

  var choices = choices_among(entries)
  unplaced = left_out(on_her_list(entries, known), choices)
  choices[:role(:quoted)] = [any_quotation]
  if not has_place(any_quotation, choices) { return [] }

  // A word such as "said" has a place as soon as another is quoted. If those are all that's left,
  // one of them is quoted for the sake of the rest.
  still_unplaced = left_out(unplaced, choices)
  to_quote = if still_unplaced.is_empty() { unplaced.first_items(1) } else { still_unplaced[..] }
  to_quote.map(entry => Entry { ..entry, role: :quoted })
}

// The words on her list that no sentence can have yet, though she can read some sentences.
pub fn waiting_words(entries: [Entry], known: Known) -> List<Text> {
  choices = choices_among(entries)
  unplaced = left_out(on_her_list(entries, known), choices).map(entry => entry.word.text())
  if entries.any(entry => has_place(entry, choices)) { unplaced } else { [] }
}

fn on_her_list(entries: [Entry], known: Known) -> List<Entry> {
  entries.filter(entry => known.knows_by_sight(entry.word.text()))
}

fn choices_among(entries: [Entry]) -> Choices {
  var choices = Choices()
  for entry in entries {
    for want in wants_met_by(entry) { choices.get_or_insert(want, []).push(entry) }
  }

  choices
}

// One entry for each word of `entries` that has no place in any of its roles.
fn left_out(entries: [Entry], choices: Choices) -> List<Entry> {
  claim every entry in result { entries.has(entry) }

  var settled = Set.of(entries.filter(entry => has_place(entry, choices)).map(entry => entry.word))
  var unplaced = List<Entry>()
  for entry in entries {
    if settled.has(entry.word) { continue }
    settled.add(entry.word)
    unplaced.push(entry)
  }

  unplaced
}

fn has_place(entry: Entry, choices: Choices) -> Bool {
  for want in wants_met_by(entry) {
    frames = frames_with.get(want) else continue
    for frame in frames {
      if not frame.all(other => choices.has(other)) { continue }
      for place in 0..frame.size {
        if frame[place] == want and can_fill(frame, choices, (place, copy entry)) { return true }
      }
    }
  }

  false
}

// `fixed` is a place in the frame, and the entry that has to be there. Each beginning of the frame
// is tried first, so that a dead end is found without trying every way to end the sentence.
fn can_fill(frame: [Want], choices: Choices, fixed: (Int, Entry)) -> Bool {
  every place, want in frame {
    want == :role(:article) or can_precede(frame[..place + 1], [], choices, fixed)
  }
}

fn can_precede(frame: [Want], following: [Entry], choices: Choices, fixed: (Int, Entry)) -> Bool {
  want = frame.last() else return true
  earlier = frame[..frame.size - 1]
  candidates = if fixed.0 == earlier.size { [copy fixed.1][..] } else { choices[want][..] }
  candidates.any(entry => {
    suits(entry, want, following) and can_precede(earlier, [copy entry] + following, choices, fixed)
  })
}
