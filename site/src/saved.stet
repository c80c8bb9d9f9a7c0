// The page's state, which is kept in the browser, and the ways in which the screens change it.
import locale
import random { Rng }
import storage
import time
import extra/undo
import ./card { Tap }
import ./drill { Drill }
import ./known { Known }
import ./recovery { read_roster }
import ./roster { Roster }
import ./session { Timing }
import ./vocabulary { Vocabulary }

// The earlier states of the drill, for the Back button.
var history = undo.History<Drill>.new(max_steps: 50)

// A view can't look at the clock, so this is the date as `timing_now` last saw it.
var today = local_day()

live slot =
  storage.slot("readers", Roster(), from_text: read_roster, on.outside_change: @history.clear())

pub live reader = @slot.value.current
pub live readers = @slot.value.everyone()
pub live taught = @reader.drill.known
pub live readable = Vocabulary(@taught)
pub live her_session = @reader.drill.session
pub live timing = @her_session.timing(@today)
pub live is_unreadable = @slot.is_unreadable
pub live can_go_back = @history.can_undo()

pub fn add_reader(name: Text) { change_roster(roster => roster.add(name)) }

pub fn choose_reader(id: Int) {
  if id != @reader.id { change_roster(roster => roster.choose(id)) }
}

pub fn rename_reader(id: Int, name: Text) { change_roster(roster => roster.rename(id, name)) }

pub fn remove_reader(id: Int) { change_roster(roster => roster.remove(id)) }

fn change_roster(change: pure fn(edit Roster)) {
  // Going back would otherwise give one child's drill to another.
  @history.clear()
  @slot.change(roster => change(edit roster))
}

pub fn change_known(change: pure fn(edit Known)) {
  // Going back would otherwise undo the ticks too.
  @history.clear()
  change_drill((drill, rng) => {
    var known = copy drill.known
    change(edit known)
    drill.set_known(known, edit rng)
  })
}

// Whether her session is today's, by the clock. The screen then goes by the same answer.
fn timing_now() -> Timing {
  @today = local_day()
  @timing
}

// "Start a new session" ends hers, whatever day it's from. Back undoes that.
pub fn start_new_session() {
  @history.record(@reader.drill)
  replace_session()
}

// "Start today's session" and "Start reading" only end an earlier day's. Back can't undo that.
pub fn start_todays_session() {
  if timing_now() is :today { return deal_missing_card() }

  @history.clear()
  replace_session()
}

// Nothing else ends a session, and only the two functions above call this.
fn replace_session() {
  day = local_day()
  change_drill((drill, rng) => drill.start_session(day, edit rng))
}

// Gets Read ready for today. Any tab may call this unasked, so it leaves an earlier session alone.
pub fn prepare_to_read() {
  match timing_now() {
    :never_started => start_first_session()
    :today => deal_missing_card()
    :earlier(_) => {}
  }
}

fn start_first_session() {
  // Saving now would clear the warning before anyone had seen it, and she has nothing to read.
  if @is_unreadable { return }

  day = @today
  change_drill((drill, rng) => drill.start_first_session(day, edit rng))
}

// A session has no card partway through if its saved ones couldn't be read.
fn deal_missing_card() {
  if @reader.drill.is_due_a_sentence() { change_drill((drill, rng) => drill.deal(edit rng)) }
}

pub fn toggle(tap: Tap) {
  press_on_card(() => change_drill((drill, _) => drill.toggle(tap)))
}

pub fn advance() {
  press_on_card(() => move_on((drill, rng) => drill.advance(edit rng)))
}

pub fn skip() {
  press_on_card(() => move_on((drill, rng) => drill.skip(edit rng)))
}

pub fn go_back() { press_on_card(() => undo_step()) }

// A page that has stayed in view overnight still shows the last session's card. A press on that
// counts for nothing, and only brings the screen up to date.
fn press_on_card(step: fn()) {
  if timing_now() is :today { step() } else { prepare_to_read() }
}

fn move_on(change: pure fn(edit Drill, edit Rng)) {
  @history.record(@reader.drill)
  change_drill(change)
}

fn undo_step() {
  var earlier = copy @reader.drill
  if @history.undo(edit earlier) { change_drill((drill, _) => drill = copy earlier) }
}

// In a tab that has fallen behind, this only brings the screen up to date.
fn change_drill(change: pure fn(edit Drill, edit Rng)) {
  shown = copy @reader
  seed = Random.below(1_000_000_000)
  @slot.change(roster => roster.change_drill(shown, drill => {
    var rng = random.new(seed)
    change(edit drill, edit rng)
  }))
}

fn local_day() -> time.Date {
  locale.local_date(Clock.now()) else panic("the clock has no date")
}
