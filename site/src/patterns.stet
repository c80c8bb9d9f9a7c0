// The patterns that a sentence can follow. In each, <act> stands for any word with that Role, <who>
// for one of that Phrase's forms, and anything else for itself.
import random { Rng }
import ./bank { Entry, Role }
import ./word { Word }

pub const max_words = 7

pub const all: List<Text> = [
  "<who> <acted>.",
  "<who> <acts>.",
  "<act>, <name>!",
  "<who> can <act>.",
  "<who> can <act> and <act>!",
  "can <who> <act>?",
  "<who> did not <act>.",
  "<who> will <act> <spot>.",
  "<who> <acted> <spot>.",
  "<who> <acts> <spot>.",
  "<who> is <spot>!",
  "<who> was <spot>.",
  "<who> is <mood>.",
  "is <who> <spot>?",
  "<who> has <it>.",
  "<who> <handles> <it>.",
  "<who> <handled> <it>.",
  "<who> can <handle> <it>.",
  "did <who> <handle> <it>?",
  "<handle> it, <name>!",
  "<who> <meets> <pet>.",
  "<who> <met> <pet>.",
  "<who> <eats> <food>.",
  "<who> can <eat> <food>.",
  "<who> likes <food>.",
  "<who> <acts> with <pet>.",
  "<who> went to the <place>.",
  "<who> went to the moon!",
  "<name> and <who> <act>.",
  "<name> and <name> <acted> <spot>.",
  "<crowd> <act> <spot>.",
  "<crowd> can <act>!",
  "can <animals> <handle> <things>?",
  "<crowd> are <spot>.",
  "<noise>, went <it>!",
  "“<noise>!” said <who>.",
  "“<quoted>!” said <who>.",
  "<who> yells, “<quoted>!”",
  "<who> can spell “<quoted>.”",
  "can <who> spell “<quoted>”?",
  "this is <pet>.",
  "that <animal> can <act>!",
  "I see <pet> <spot>.",
  "I like my <look> <animal>.",
  "I love my <mood> <animal>!",
  "I want <it>.",
  "we have <number> <things>.",
  "we can go to the <place>.",
  "he <handled> his <thing>.",
  "she <meets> <pet>.",
  "they <acted> <spot>.",
  "do you like <animals>?",
  "come and <act> with me!",
  "look at <pet>!",
  "look for one <look> <thing>.",
  "here is <article> <thing> for you.",
  "there is <pet> <spot>!",
  "no, <name>, do not <act>!",
  "what is <spot>?",
  "where is my <look> <thing>?",
  "who <acted> on my <surface>?",
  "<who> put <food> in my <container>!",
  "<who> has <article> <container> of <food>.",
  "<who> can <act> into <article> <container>.",
  "<name> got <it> from <name>.",
  "get up, <mood> <animal>!",
]

// A form is listed twice to make it likelier.
table Phrase | forms: Str {
  who        | "<name> | <name> | <pet> | <pet> | <pet> | <article> <person> | <article> <mood> <person>"
  pet        | "<article> <animal> | <article> <animal> | <article> <look> <animal> | <article> <mood> <animal> | my <animal>"
  it         | "<article> <thing> | <article> <look> <thing> | my <thing> | <number> <things>"
  crowd      | "<animals> | <number> <animals> | <mood> <animals>"
  spot       | "in <article> <container> | on <article> <surface> | on my <surface> | in <muck> | at the <place>"
}

pub type Want = role(Role) | word(Text)

// The place of one word in a sentence, with the punctuation on each side of it.
pub data Slot { want: Want, before: Text, after: Text }

pub fn wants_met_by(entry: Entry) -> List<Want> {
  var wants: List<Want> = [:role(entry.role)]
  if entry.role is :helper | :article { wants.push(:word(entry.word.text())) }
  wants
}

// Whether `entry` can stand just ahead of those `following`. A quotation may repeat another word,
// since "said" may be all that there is to quote.
pub fn suits(entry: Entry, want: Want, following: [Entry]) -> Bool {
  match want {
    :word(text) => entry.role is :helper | :article and entry.word.text() == text
    :role(role) if role != entry.role => false
    :role(:article) => following.first() is some(next) and article_suits(entry.word, next.word)
    :role(:quoted) => true
    :role(_) => following.all(later => later.word != entry.word or later.role == :quoted)
  }
}

pub fn article_suits(article: Word, next: Word) -> Bool {
  starts_with_vowel = next.text()[0] is 'a' | 'e' | 'i' | 'o' | 'u'
  match article.text() {
    "a" => not starts_with_vowel
    "an" => starts_with_vowel
    else => true
  }
}

// Every way to choose a form for each of the pattern's phrases from what's available, in a random
// order.
pub fn expand(pattern: Str, available: Set<Want>, edit rng: Rng) -> List<List<Slot>> {
  var ways: List<List<Slot>> = [[]]
  for token in pattern.words() {
    (before, core, after) = without_punctuation(token)
    var endings = expand_token(core, available, edit rng)
    if endings.is_empty() { return [] }
    for edit slots in endings {
      slots[0].before = before + slots[0].before
      slots[slots.size - 1].after += after
    }

    ways = ways.flat_map(start => endings.map(ending => start + ending))
  }

  ways
}

fn expand_token(core: Str, available: Set<Want>, edit rng: Rng) -> List<List<Slot>> {
  name = core.strip_prefix("<")?.strip_suffix(">")
  if name is some(name_given) and Phrase.from_name(name_given) is some(phrase) {
    var forms = phrase.forms.split('|').list()
    rng.shuffle(edit forms)
    return forms.flat_map(form => expand(form, available, edit rng))
  }

  want: Want = match name {
    some(role) => :role(Role.from_name(role) else panic("{role} is not a role or a phrase"))
    none => :word(core)
  }

  if available.has(want) { [[Slot { want, before: "", after: "" }]] } else { [] }
}

fn without_punctuation(token: Str) -> (Str, Str, Str) {
  start = token.size - token.trim_prefix("“").size
  end = token.bytes.skip(start, word_bytes)
  (token[..start], token[start..end], token[end..])
}

const word_bytes = ascii_set_where(c => c is 'a'..='z' | 'A'..='Z' | '<' | '>')
