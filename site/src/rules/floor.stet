// A drawing, together with the room that it's in.
import ../level { Level, plan_of }
import ./drawing { Drawing }

// The two are shown, undone and saved as one value, so a drawing can't turn up in another room.
pub type Floor { pub readonly level: Level, pub readonly drawing: Drawing }
  claim @drawing.room.plan == plan_of(@level)

pub fn Floor.new(level: Level, take drawing: Drawing) -> Floor {
  proved require drawing.room.plan == plan_of(level)

  Floor { level, drawing }
}
