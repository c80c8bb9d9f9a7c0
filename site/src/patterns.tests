// Letters among the punctuation, as "<name>'s" would have, are shown whether or not they're taught.
test "a pattern has nothing but punctuation around its words" {
  forms = Phrase.all.flat_map(phrase => phrase.forms.split('|').list().map(form => Text(form)))
  for pattern in all + forms {
    for token in pattern.words() {
      (before, core, after) = without_punctuation(token)
      expect before is "" | "“" and not core.is_empty()
      expect after.chars.all(mark => mark is '.' | ',' | '!' | '?' | '”')
    }
  }
}
