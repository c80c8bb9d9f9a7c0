// Reads the word bank in words.txt. That happens when the page is built, so a word that's divided
// wrongly stops the build.
import ./saying { can_be_said, s_after }
import ./word { Spelling, Word }

// The job that a word can do in a sentence.
pub type Role =
  | name
  | animal
  | animals
  | person
  | thing
  | things
  | food       // It needs no article, as in "Sam had jam."
  | muck       // One can sit in it, as in "Sam sat in mud."
  | container  // One can be in it.
  | surface    // One can be on it.
  | place      // One can go to it.
  | look       // It describes an animal or a thing, and never a person.
  | mood       // It describes anyone who is alive.
  | number
  | noise
  | act  // A verb with no object, as in "hop", "hops" and "sat".
  | acts
  | acted
  | handle  // A verb that's done to a thing.
  | handles
  | handled
  | meet  // A verb that's done to an animal.
  | meets
  | met
  | eat
  | eats
  | article
  | helper
  | link
  | quoted  // A sight word that has no ordinary place in any sentence that she can read.

// `picture` is empty if the word has none.
pub data Entry { word: Word, role: Role, picture: Text = "" }

const source: [u8] = embed "words.txt"
const irregular_plurals = ["sheep", "elk", "squid", "shrimp", "leaf", "scarf"]

pub const entries: List<Entry> = read_entries(source.utf8_lossy())

const texts: List<Text> = entries.map(entry => entry.word.text())

pub fn has(text: Text) -> Bool { texts.has(text) }

fn read_entries(text: Str) -> List<Entry> {
  var found = List<Entry>(), role = Role.link
  for line in text.lines() {
    if line.starts_with("#") { continue }
    if line.strip_prefix("[")?.strip_suffix("]") is some(heading) {
      role = Role.from_name(heading) else panic("{heading} is not a role")
      continue
    }

    for written in line.words() {
      found.push(read_entry(written, role) else panic("{written} is wrongly divided into sounds"))
    }
  }

  found + found.filter_map(entry => with_added_s(entry))
}

fn read_entry(written: Str, role: Role) -> Entry? {
  claim if result?.word is some(:sounded(spelling)) { can_be_said(spelling.sounds) }

  (divided, picture) = written.cut('=')
  if divided.strip_prefix("*") is some(text) { return Entry { word: :sight(text), role } }

  spelling = try Spelling.parse(divided)
  if not can_be_said(spelling.sounds) { return none }
  Entry { word: :sounded(spelling), role, picture: picture else "" }
}

// Makes "pigs" from "pig", and "hops" from "hop".
fn with_added_s(entry: Entry) -> Entry? {
  role = try role_with_s(entry.role)
  if irregular_plurals.has(entry.word.text()) { return none }

  sounds = entry.word.sounds()
  ending = try s_after(try sounds.last())
  Entry { word: :sounded(try Spelling.of(sounds + [ending])), role, picture: entry.picture }
}

table role_with_s(role: Role) -> Role? {
  :animal => :animals
  :thing  => :things
  :act    => :acts
  :handle => :handles
  :meet   => :meets
  :eat    => :eats
  else    => none
}
