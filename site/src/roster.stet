// The children that a volunteer reads with.
import json { Json }
import ./drill { Drill }
import ./known { Known }

pub data Reader { key id: Int, name: Text = "", drill: Drill = Drill() }

// There's always a current reader, so the page works before anyone has been named.
pub data Roster {
  current: Reader = Reader { id: 1 },
  others: List<Reader> = [],
  highest_removed_id: Int = 0,
}

pub Roster is Json

// Only the reader that the page starts with can be without a name.
pub fn Reader.label(self) -> Text {
  if @name.is_empty() { "Reader 1" } else { @name }
}

// They're in the order in which they were added.
pub fn Roster.everyone(self) -> List<Reader> {
  (@others + [@current]).sorted_by(reader => reader.id)
}

spec fn has_record(roster: Roster, reader: Reader) -> Bool {
  identical(reader, roster.current) or any other in roster.others { identical(other, reader) }
}

pub fn Roster.add(edit self, name: Str) {
  // No child's record is lost, and the new child starts with no sounds and an id of her own.
  claim every reader in old (@others + [@current]) {
    has_record(self, reader) and reader.id != @current.id
  }

  claim @current.name == name and @current.drill.known == Known {}

  newcomer = Reader { id: @unused_id(), name }
  @others.push(replace(edit @current, newcomer))
}

// A removed child's id isn't used again, since a dialog in another tab may still be about her.
fn Roster.unused_id(self) -> Int {
  claim result > @highest_removed_id and result > @current.id
  claim every reader in @others { result > reader.id }

  var highest = max(@highest_removed_id, @current.id)
  for reader in @others { highest = max(highest, reader.id) }
  highest + 1
}

pub fn Roster.choose(edit self, id: Int) {
  claim every reader in old (@others + [@current]) { has_record(self, reader) }
  claim if (old @others).any(reader => reader.id == id) { @current.id == id }

  place = @others.find_where(reader => reader.id == id) else return
  chosen = @others.remove(place)
  @others.push(replace(edit @current, chosen))
}

// This and `remove` go by id, since another tab may choose another reader while a dialog is open.
pub fn Roster.rename(edit self, id: Int, name: Str) {
  if @current.id == id { @current.name = name }
  if edit @others.first_where(reader => reader.id == id) is some(reader) { reader.name = name }
}

pub fn Roster.remove(edit self, id: Int) {
  // No other child's record is lost.
  claim every reader in old (@others + [@current]) { reader.id == id or has_record(self, reader) }

  @highest_removed_id = max(@highest_removed_id, id)
  @others.retain(reader => reader.id != id)
  if @current.id == id { @current = @others.pop() else Reader { id: @unused_id() } }
}
