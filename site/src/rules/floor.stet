// A drawing, together with the room that it's in.
import ../level { Level }
import ./dare { Dare }
import ./drawing { Drawing }
import ./notation { write_drawing }
import ./plan { Plan }

// The two are shown, undone and saved as one value, so a drawing can't turn up in another room.
pub type Floor {
  pub readonly level: Level,
  pub readonly drawing: Drawing,
  pub readonly dare: Dare?,
}
  claim @level.admits(@drawing.room.plan)
  claim if @dare is some(dare) { @level == :guest and @drawing.room.plan == dare.layout }

pub fn Floor.new(level: Level, take drawing: Drawing, take dare: Dare? = none) -> Floor {
  proved require level.admits(drawing.room.plan)
  proved require if dare is some(sent) { level == :guest and drawing.room.plan == sent.layout }

  Floor { level, drawing, dare }
}

// All that's saved of a floor, by which a tab tells that another has changed it.
pub data Entry { plan: Plan, strokes: Text, dare: Dare? }

pub fn Floor.entry(self) -> Entry {
  Entry { plan: @drawing.room.plan, strokes: write_drawing(@drawing), dare: @dare }
}
