// The page's state, which is kept in the browser, and the ways in which the screens change it.
import locale
import random { Rng }
import storage
import time
import extra/undo
import ./card { Tap }
import ./drill { Drill }
import ./known { Known }
import ./recovery { read_roster }
import ./roster { Roster }
import ./vocabulary { Vocabulary }

// The earlier states of the drill, for the Back button.
var history = undo.History<Drill>.new(max_steps: 50)

// The day as it was when Read last looked at the clock.
var day_seen = local_day()

live slot =
  storage.slot("readers", Roster(), from_text: read_roster, on.outside_change: @history.clear())

pub live reader = @slot.value.current
pub live readers = @slot.value.everyone()
pub live taught = @reader.drill.known
pub live session = @reader.drill.session
pub live readable = Vocabulary(@taught)
pub live is_unreadable = @slot.is_unreadable
pub live can_go_back = @history.can_undo()

// The date of her session, if that isn't today's. Its page may not have been printed yet.
pub live earlier_day = if @session.day == @day_seen { none } else { @session.day }

pub fn add_reader(name: Text) { change_roster(roster => roster.add(name)) }

pub fn choose_reader(id: Int) {
  if id != @reader.id { change_roster(roster => roster.choose(id)) }
}

pub fn rename_reader(id: Int, name: Text) { change_roster(roster => roster.rename(id, name)) }

pub fn remove_reader(id: Int) { change_roster(roster => roster.remove(id)) }

fn change_roster(change: pure fn(edit Roster)) {
  // Going back would otherwise give one child's drill to another.
  @history.clear()
  @slot.change(roster => change(edit roster))
}

pub fn change_known(change: pure fn(edit Known)) {
  // Going back would otherwise undo the ticks too.
  @history.clear()
  change_drill((drill, rng) => {
    var known = copy drill.known
    change(edit known)
    drill.set_known(known, edit rng)
  })
}

// Goes on with today's session, or starts her very first. Any tab may call this unasked, so it
// never ends one.
pub fn resume() {
  // Saving now would clear the warning before anyone had seen it, and there's nothing to go on
  // with.
  if @is_unreadable { return }

  today = local_day()
  @day_seen = today
  if not @reader.drill.needs_resuming(today) { return }
  change_drill((drill, rng) => drill.resume(today, edit rng))
}

pub fn start_session() {
  today = local_day()
  @history.record(@reader.drill)
  change_drill((drill, rng) => drill.start_session(today, edit rng))
}

// Starts today's session, unless it has begun.
pub fn start_today() {
  if has_begun_today() { return resume() }

  start_session()
  @history.clear()
}

// A page that has stayed in view overnight still shows the last session's card, and a press on that
// only brings the screen up to date.
fn has_begun_today() -> Bool { @session.day == local_day() }

pub fn toggle(tap: Tap) {
  if not has_begun_today() { return resume() }

  change_drill((drill, _) => drill.toggle(tap))
}

pub fn advance() { move_on((drill, rng) => drill.advance(edit rng)) }

pub fn skip() { move_on((drill, rng) => drill.skip(edit rng)) }

fn move_on(change: pure fn(edit Drill, edit Rng)) {
  if not has_begun_today() { return resume() }

  @history.record(@reader.drill)
  change_drill(change)
}

pub fn go_back() {
  if not has_begun_today() { return resume() }

  var earlier = copy @reader.drill
  if @history.undo(edit earlier) { change_drill((drill, _) => drill = copy earlier) }
}

// In a tab that has fallen behind, this only brings the screen up to date.
fn change_drill(change: pure fn(edit Drill, edit Rng)) {
  shown = copy @reader
  seed = Random.below(1_000_000_000)
  @slot.change(roster => roster.change_drill(shown, drill => {
    var rng = random.new(seed)
    change(edit drill, edit rng)
  }))
}

fn local_day() -> time.Date {
  locale.local_date(Clock.now()) else panic("the clock has no date")
}
