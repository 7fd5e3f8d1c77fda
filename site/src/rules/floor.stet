// A drawing, together with the room that it's in.
import ../level { Level }
import ./drawing { Drawing }
import ./notation { write_drawing }
import ./plan { Plan }

// The two are shown, undone and saved as one value, so a drawing can't turn up in another room.
pub type Floor { pub readonly level: Level, pub readonly drawing: Drawing }
  claim @level.admits(@drawing.room.plan)

pub fn Floor.new(level: Level, take drawing: Drawing) -> Floor {
  proved require level.admits(drawing.room.plan)

  Floor { level, drawing }
}

// All that's saved of a floor, by which a tab tells that another has changed it.
pub data Entry { plan: Plan, strokes: Text }

pub fn Floor.entry(self) -> Entry {
  Entry { plan: @drawing.room.plan, strokes: write_drawing(@drawing) }
}
