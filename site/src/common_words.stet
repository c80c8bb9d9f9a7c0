// The sight words that have a box to tick, with the most useful first. The bank has each of them.
pub const common_sight_words: List<Text> = [
  "the", "a", "I", "is", "and", "to", "my", "has", "see", "like", "said", "was", "look", "for",
  "you", "we", "he", "she", "me", "go", "no", "of", "are", "they", "have", "with", "do", "what",
  "where", "who", "here", "come", "there", "one", "two", "want", "put", "love", "into", "from",
  "little", "funny", "blue", "yellow",
]
