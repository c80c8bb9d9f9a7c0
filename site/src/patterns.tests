// Letters among the punctuation, as "<name>'s" would have, are shown whether or not they're taught.
test "a pattern has nothing but punctuation around its words" {
  forms = Phrase.all.flat_map(phrase => phrase.forms.split('|').list().map(form => Text(form)))
  for pattern in all + forms {
    for token in pattern.words() {
      (before, core, after) = without_punctuation(token)
      expect before is "" | "“" and not core.is_empty()
      expect after.chars.all(mark => mark is '.' | ',' | '!' | '?' | '”')
    }
  }
}

// This goes through every way to put a word of the bank in a pattern, so it doesn't rely on luck.
test "no pattern has a place for licking, and sniffing is always of food" {
  wants = Set.of(bank.entries.flat_map(entry => wants_met_by(entry)))
  licking = wants_of_words_like("lick")
  sniffing = wants_of_words_like("sniff")
  var rng = random.new(1)
  for slots in all.flat_map(pattern => expand(pattern, wants, edit rng)) {
    for place, slot in slots {
      expect not licking.has(slot.want)
      if sniffing.has(slot.want) { expect slots.get(place + 1)?.want == Want.role(:food) }
    }
  }
}

fn wants_of_words_like(stem: Str) -> List<Want> {
  forms = bank.entries.filter(entry => entry.word.text().lower_ascii().starts_with(stem))
  forms.flat_map(entry => wants_met_by(entry))
}
