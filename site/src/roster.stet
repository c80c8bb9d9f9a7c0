// The children that a volunteer reads with.
import json { Json }
import ./drill { Drill }

pub data Reader { key id: Int, name: Text = "", drill: Drill = Drill() }

// There's always a current reader, so the page works before anyone has been named.
pub data Roster { current: Reader = Reader { id: 1 }, others: List<Reader> = [] }

pub Roster is Json
