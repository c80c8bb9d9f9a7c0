import random
import ./chain
import ./helpers { sounded, spelling }

fn card_with(taps: [(Int, Int)]) -> Card {
  words: List<Word> = [:sight("the"), sounded("f.i.sh"), sounded("sh.o.p.s")]
  var card = Card { exercise: :warm_up(words) }
  for (position, place) in taps { card.toggle(Tap { position, place }) }
  card
}

fn troubles(card: Card) -> List<(Text, Sound)> {
  card.troubles(Known { sounds: Sound.all }).map(trouble => (trouble.word.text(), trouble.sound))
}

test "a tap marks one sound of one word, and a second tap takes it back" {
  readings = card_with([(1, 2), (2, 1), (2, 1)]).readings()
  expect readings.map(reading => reading.is_misread) == [false, true, false]
  expect readings[1].missed == [:sh]
}

test "a misread sight word has no sound to make a chain around" {
  card = card_with([(0, 0)])
  expect card.readings()[0].is_misread and troubles(card) == []
}

test "a sound that's missed twice is one trouble, and only the first two count" {
  expect troubles(card_with([(2, 0), (1, 2)])) == [("fish", :sh)]
  expect troubles(card_with([(2, 2), (2, 1), (1, 0)])) == [("fish", :f), ("shops", :o)]
}

test "in a chain only the current word can be tapped, and it starts no other chain" {
  var rng = random.new(1)
  built = chain.build(spelling("sh.i.p"), :sh, [spelling("sh.o.p")], edit rng)
  var card = Card { exercise: :chain(built), step: 1 }
  card.toggle(Tap { position: 0, place: 0 })
  card.toggle(Tap { position: 1, place: 1 })
  expect card.taps == [Tap { position: 1, place: 1 }]
  expect card.readings().map(reading => (reading.word.text(), reading.missed)) == [("shop", [:o])]
  expect troubles(card) == [] and not card.has_more_steps()
}
