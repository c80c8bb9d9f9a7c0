// The children that a volunteer reads with.
import json { Json }
import ./drill { Drill }
import ./known { Known, nothing_ticked }

pub data Reader {
  key id: Int,
  name: Text = "",
  drill: Drill = Drill.from_before_shapes(),
  // If her saved drill couldn't be read, this is its JSON, from which it could yet be restored.
  unreadable_drill: Text? = none,
}

// There's always a current reader, so the page works before anyone has been named.
pub type Roster {
  pub readonly current: Reader = Reader { id: 1 },
  pub readonly others: List<Reader> = [],
  highest_removed_id: Int = 0,
}
  // No other way of changing the roster loses a child's drill, including one that's added later.
  claim every pub method except [remove, change_drill] {
    every reader in old (@others + [@current]) { has_drill_of(self, reader) }
  }

spec fn has_drill_of(roster: Roster, reader: Reader) -> Bool {
  any kept in roster.others + [roster.current] {
    kept.id == reader.id and identical(kept.drill, reader.drill)
  }
}

spec fn has_record(roster: Roster, reader: Reader) -> Bool {
  identical(reader, roster.current) or any other in roster.others { identical(other, reader) }
}

spec fn has_nothing_ticked(reader: Reader) -> Bool {
  reader.drill.known == Known { sounds: [], sight_words: [], names: [], shapes: [] }
}

pub Roster is Json

pub fn Roster.new() -> Roster {
  claim has_nothing_ticked(result.current)

  Roster { current: new_child(1) }
}

fn new_child(id: Int, name: Str = "") -> Reader {
  Reader { id, name, drill: Drill.for_new_child() }
}

// Only the reader that the page starts with can be without a name.
pub fn Reader.label(self) -> Text {
  if @name.is_empty() { "Reader 1" } else { @name }
}

// This lasts until she's given a sound or a word again. Shapes are left out, since a child who lost
// her drill before there were any has all four.
pub fn Reader.has_lost_her_drill(self) -> Bool {
  @unreadable_drill is not none
    and @drill.known == Known { ..nothing_ticked, shapes: @drill.known.shapes }
}

// They're in the order in which they were added.
pub fn Roster.everyone(self) -> List<Reader> {
  (@others + [@current]).sorted_by(reader => reader.id)
}

pub fn Roster.add(edit self, name: Str) {
  // No child's record is lost, and the new child starts with nothing ticked and an id of her own.
  claim every reader in old (@others + [@current]) {
    has_record(self, reader) and reader.id != @current.id
  }

  claim @current.name == name and has_nothing_ticked(@current)

  newcomer = new_child(@unused_id(), name: name)
  @others.push(replace(edit @current, newcomer))
}

// A removed child's id isn't used again, since a dialog in another tab may still be about her.
fn Roster.unused_id(self) -> Int {
  claim result > @highest_removed_id and result > @current.id
  claim every reader in @others { result > reader.id }

  var highest = max(@highest_removed_id, @current.id)
  for reader in @others { highest = max(highest, reader.id) }
  highest + 1
}

pub fn Roster.choose(edit self, id: Int) {
  claim every reader in old (@others + [@current]) { has_record(self, reader) }
  claim if (old @others).any(reader => reader.id == id) { @current.id == id }

  place = @others.find_where(reader => reader.id == id) else return
  chosen = @others.remove(place)
  @others.push(replace(edit @current, chosen))
}

// A tab may have missed another's save, and a press was meant for the reader that it has `shown`.
pub fn Roster.change_drill(edit self, shown: Reader, change: pure fn(edit Drill)) {
  claim identical(@others, old @others) and @current.id == old @current.id
  claim if old @current != shown { identical(self, old self) }

  if @current == shown { change(edit @current.drill) }
}

// This and `remove` go by id, since another tab may choose another reader while a dialog is open.
pub fn Roster.rename(edit self, id: Int, name: Str) {
  if @current.id == id { @current.name = name }
  if edit @others.first_where(reader => reader.id == id) is some(reader) { reader.name = name }
}

pub fn Roster.remove(edit self, id: Int) {
  // No other child's record is lost.
  claim every reader in old (@others + [@current]) { reader.id == id or has_record(self, reader) }

  // Hers is erased, and her id is never given out again.
  claim @current.id != id and @others.all(reader => reader.id != id) and @highest_removed_id >= id

  // If she was the only one, a new child takes her place.
  claim if old @current.id == id and old @others.is_empty() { has_nothing_ticked(@current) }

  @highest_removed_id = max(@highest_removed_id, id)
  @others.retain(reader => reader.id != id)
  if @current.id == id { @current = @others.pop() else new_child(@unused_id()) }
}
