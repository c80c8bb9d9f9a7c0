// The screen that the child reads from, and where the adult taps her stumbles.
import icons { Icon }
import locale
import time
import ./card { Card }
import ./card_view { CardView }
import ./saved
import ./session { sentences_in_a_session }
import ./steps

// A second press within this time is a slip of the finger, and would count an unread line as read.
const double_press = 400ms

pub view ReadingScreen() {
  task prepare {
    restart on saved.reader.id, saved.her_session.day

    // A tablet may be put away on this screen, and picked up again next week.
    loop {
      saved.prepare_to_read()
      await Window.wait_for(["visibilitychange"])
    }
  }

  <div class="reading">
    if saved.timing is :earlier(day) {
      <EarlierSession day={day}/>
    } else if saved.reader.drill.cards.first() is some(card) {
      <Stickers/>
      <CardView card={card} sentence_number={saved.her_session.stickers.size + 1}/>
      <Controls card={card}/>
    } else if saved.her_session.is_complete() {
      <Finished/>
    } else {
      <div class="notice">
        <h2>"There isn't enough for a sentence yet"</h2>
        <p>"Tick a few more sounds. Even s, a, t and p will do."</p>
        <button class="primary big" on.click={steps.go_to(:sounds)}>"Choose sounds"</button>
      </div>
    }
  </div>
}

view EarlierSession(day: time.Date) {
  <div class="notice">
    <h2>"The last session was on {locale.date(day)}"</h2>
    <p>"Its take-home page is kept until you start today's, so print it first if you want it."</p>
    <button class="primary big" on.click={saved.start_todays_session()}>
      "Start today's session"<Icon name={icons.arrow_right}/>
    </button>
    <button class="ghost" on.click={steps.go_to(:take_home)}>"See the take-home page"</button>
  </div>
}

view Stickers() {
  <ol
    class="stickers"
    aria-label="{saved.her_session.stickers.size} of {sentences_in_a_session} sentences read"
  >
    for i in 0..sentences_in_a_session {
      if saved.her_session.stickers.get(i) is some(sticker) {
        <li class="earned">{sticker}</li>
      } else {
        <li></li>
      }
    }
  </ol>
}

action advance() {
  skip if running

  saved.advance()
  await sleep(double_press)
}

view Controls(card: Card) {
  <div class="controls">
    <BackButton/>
    <button class="ghost" on.click={saved.skip()}><Icon name={icons.skip_forward}/>"Skip"</button>
    <button class="ghost" on.click={steps.go_to(:take_home)}>
      <Icon name={icons.flag}/>"Stop early"
    </button>
    <button id="next" class="primary big" on.click={advance()}>
      {next_label(card)}<Icon name={icons.arrow_right}/>
    </button>
  </div>
}

view BackButton() {
  <button class="ghost" disabled={not saved.can_go_back} on.click={saved.go_back()}>
    <Icon name={icons.undo_2}/>"Back"
  </button>
}

fn next_label(card: Card) -> Text {
  troubles = card.troubles(saved.taught).map(trouble => trouble.sound.label())
  if not troubles.is_empty() { return "Practice {troubles.join(" and ")}" }
  if card.has_more_steps() { "Next word" } else { "Next" }
}

view Finished() {
  <div class="notice finished">
    <h2>"You read {sentences_in_a_session} sentences!"</h2>
    <Stickers/>
    <button class="primary big" on.click={steps.go_to(:take_home)}>
      "Make the take-home page"<Icon name={icons.arrow_right}/>
    </button>
    <div class="row">
      <BackButton/>
      <button class="ghost" on.click={saved.start_new_session()}>"Start a new session"</button>
    </div>
  </div>
}
