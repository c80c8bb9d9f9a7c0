import ./known { Known }

test "typed sight words are tidied" {
  expect typed_sight_words("Said, WAS") == ["said", "was"]
  expect typed_sight_words("i i’m 'Don't!'") == ["I", "I'm", "Don't"]
  expect typed_sight_words("42 - ? ❤\u{fe0f}") == []
}

test "a pasted word isn't cut into pieces that she doesn't know" {
  var known = Known {}
  known.set_names(["Noe\u{308}l", "प्रिया", "O‘Neil"])
  expect known.names == ["Noe\u{308}l", "प्रिया", "O'Neil"]
  expect typed_sight_words("be\u{ad}cause don‘t") == ["because", "don't"]
}

test "no accent, vowel sign or invisible hyphen or joiner ever parts a word" {
  for code in 0xa0..0x2100 {
    inside = Char.of(code) else continue
    if unicode.mark_category(inside) is none and code is not 0xad | 0x200c | 0x200d | 0x2060 {
      continue
    }

    is_dropped = code is 0xad | 0x2060
    expect words_in("ab{inside}cd, ef") == [if is_dropped { "abcd" } else { "ab{inside}cd" }, "ef"]
  }
}

test "joined letters count as their plain ones, anywhere in any word or name" {
  (joined, plain) = each(
    ("\u{fb00}", "ff"),
    ("\u{fb01}", "fi"),
    ("\u{fb02}", "fl"),
    ("\u{fb03}", "ffi"),
    ("\u{fb04}", "ffl"),
    ("\u{fb05}", "st"),
    ("\u{fb06}", "st"),
  )
  others = ["monday", "TV", "iPad", "O'Keeffe", "Raffi", "waffle", "office", "Steffi-Ann", "FLuff"]
  for text in Set.of(bank.entries.map(entry => entry.word.text())).keys()
      + others.map(it => Text(it)) {
    if not text.contains(plain) { continue }
    var typed = Known {}, pasted = Known {}
    typed.set_other_words([text])
    typed.set_names([text])
    pasted.set_other_words([text.replace(plain, joined)])
    pasted.set_names([text.replace(plain, joined), text])
    expect pasted == typed
  }
}
