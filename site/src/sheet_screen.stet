// The end of a session: how it went, and the page to print.
import icons { Icon }
import random
import ./drill { Drill }
import ./paper_view { Paper }
import ./saved
import ./sheet { Sheet }
import ./steps
import ./vocabulary { Vocabulary }

pub view SheetScreen() {
  var shuffles = 0
  live ended = saved.reader.drill.so_far()
  live chosen = sheet_for(@ended, @shuffles)

  if @chosen.words.is_empty() {
    <div class="notice">
      <h2>"Nothing to take home yet"</h2>
      <p>
        "The page is mostly words that have been read without a stumble, so read a few sentences first."
      </p>
      <button class="primary big" on.click={steps.go_to(:read)}>"Go and read"</button>
    </div>
  } else {
    <div class="take-home">
      <aside aria-label="This session">
        <Summary ended={@ended} chosen={@chosen}/>
        <button class="primary big" on.click={Window.print()}>
          <Icon name={icons.printer}/>"Print"
        </button>
        <button class="ghost" on.click={@shuffles += 1}>
          <Icon name={icons.dices}/>"Shuffle the page"
        </button>
        <button class="ghost" on.click={read_again()}>
          <Icon name={icons.rotate_ccw}/>"Start a new session"
        </button>
      </aside>
      <Paper name={saved.reader.name} ended={@ended} chosen={@chosen}/>
    </div>
  }
}

// The seed is fixed, so that coming back to this screen gives the same page.
fn sheet_for(ended: Drill, shuffles: Int) -> Sheet {
  var rng = random.stream(ended.progress.session, shuffles)
  Sheet(Vocabulary(ended.known), ended.progress, edit rng)
}

fn read_again() {
  saved.start_new_session()
  steps.go_to(:read)
}

view Summary(ended: Drill, chosen: Sheet) {
  session = ended.session
  shaky = chosen.words.count(word => ended.progress.is_shaky(word))

  <h2>"How it went"</h2>
  <dl class="figures">
    <div><dt>"Sentences"</dt><dd>{session.stickers.size}</dd></div>
    <div><dt>"Words read"</dt><dd>{session.words_read}</dd></div>
    <div><dt>"Words misread"</dt><dd>{session.words_misread}</dd></div>
  </dl>
  <p class="mix">
    "The page has {(chosen.words.size - shaky).with_noun("secure word", "secure words")} and "
    "{shaky.with_noun("shaky one", "shaky ones")}."
  </p>
  if chosen.words.size < 12 {
    <p class="muted">
      "More reading will fill it out. A shaky word needs three secure ones beside it."
    </p>
  }
}
