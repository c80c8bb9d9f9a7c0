import random

type Id = Int where 1 <= it <= 4
type Step = add | choose(Id) | rename(Id) | remove(Id) | learn
data Child { id: Int, name: Text = "", sight_words: List<Text> = [] }

test "each child keeps her own name and words, whatever is done to the others" (steps: List<Step>) {
  var roster = Roster {}, rng = random.new(1)
  var model: List<Child> = [Child { id: 1 }], current = 1
  for i, step in steps.first_items(12) {
    match step {
      :add => {
        roster.add("new {i}")
        current = roster.current.id
        model.push(Child { id: current, name: "new {i}" })
      }
      :choose(id) => {
        roster.choose(id)
        if model.any(child => child.id == id) { current = id }
      }
      :rename(id) => {
        roster.rename(id, "renamed {i}")
        for edit child in model {
          if child.id == id { child.name = "renamed {i}" }
        }
      }
      :remove(id) => {
        roster.remove(id)
        model.retain(child => child.id != id)
        if model.is_empty() { model.push(Child { id: roster.current.id }) }

        // Any of those who are left may take her place.
        if current == id { current = roster.current.id }
      }
      :learn => {
        roster.current.drill.set_known(Known { sight_words: ["word {i}"] }, edit rng)
        for edit child in model {
          if child.id == current { child.sight_words = ["word {i}"] }
        }
      }
    }

    expect roster.current.id == current
    expect model == roster.everyone().map(reader => Child {
      id: reader.id,
      name: reader.name,
      sight_words: reader.drill.known.sight_words,
    })
  }
}

// A dialog, or another tab, may hold on to an id for any length of time.
test "an id is never given to a second child, even after a reload" (steps: List<Step>) {
  var roster = Roster {}, given: List<Int> = [1]
  for step in steps.first_items(12) {
    present = roster.everyone().map(reader => reader.id)
    var is_new = false
    match step {
      :add => {
        roster.add("new")
        is_new = true
      }
      :choose(id) => roster.choose(id)
      :remove(id) => {
        roster.remove(id)
        is_new = present == [id]
      }
      :rename(_) | :learn => roster = json.decode<Roster>(json.encode(roster))
    }

    expect given.has(roster.current.id) != is_new
    given.push(roster.current.id)
  }
}
