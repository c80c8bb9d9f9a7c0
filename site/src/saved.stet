// The page's state, which is kept in the browser, and the ways in which the screens change it.
import random { Rng }
import storage
import ./drill { Drill }
import ./known { Known }
import ./roster { Roster }
import ./vocabulary { Vocabulary }

live slot = storage.slot("readers", Roster {})

pub live reader = @slot.value.current
pub live taught = @reader.drill.known
pub live readable = Vocabulary(@taught)

pub fn change_known(change: pure fn(edit Known)) {
  change_drill((drill, rng) => {
    var known = copy drill.known
    change(edit known)
    drill.set_known(known, edit rng)
  })
}

fn change_drill(change: pure fn(edit Drill, edit Rng)) {
  seed = Random.below(1_000_000_000)
  @slot.change(roster => {
    var rng = random.new(seed)
    change(edit roster.current.drill, edit rng)
  })
}
