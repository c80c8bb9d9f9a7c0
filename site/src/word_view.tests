// Letters are drawn apart. That a word fits its line is tested in widths.tests.
import test_tabs { css, open_tab }
import ./helpers { chain_of, next, open_step, plant }
import ./known { Known }
import ./word { Word }

with test_tabs

// A test can't see how a letter is drawn, but a ligature is narrower than the letters that it
// joins. So each word here is measured against one that has the same letters in an order that can't
// be joined.
test "f isn't run together with i or with f in a chain's links" {
  set_time_limit(120s)
  tab = open_tab("/")
  for words in [["f.i.n.f.i.n", "n.i.f.n.i.f"], ["u.ff.u.ff.u", "f.u.f.u.f.u.f"]] {
    var widths = List<F64>()
    for word in words {
      plant(tab, Known { sounds: Sound.all }, showing: :chain(chain_of(:f, [word])))
      open_step(tab, "Read")
      expect tab.texts(css(".links li")) == [word.replace(".", "")]
      widths.push(tab.bounding_box(css(".links li")).width)
    }

    expect (widths[0] - widths[1]).abs() < 0.1
  }
}

test "nor are two f's run together in a word on a card, or on the take-home page" {
  set_time_limit(120s)
  tab = open_tab("/")
  words: List<Text> = ["uffuffu", "fufufuf"]
  plant(tab, Known { sight_words: words }, showing: :warm_up(words.map(text => Word.sight(text))))
  open_step(tab, "Read")
  on_card = tab.bounding_boxes(css(".stage .part"))
  next(tab)
  open_step(tab, "Take home")
  for boxes in [on_card, tab.bounding_boxes(css(".words .part"))] {
    expect boxes.size == 2 and (boxes[0].width - boxes[1].width).abs() < 0.1
  }
}
