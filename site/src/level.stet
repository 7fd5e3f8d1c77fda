// The rooms that the apprentice is put to bed in.
import json { Json }
import ./plans
import ./rules/layout { flaw_in }
import ./rules/plan { Plan }

pub type Flooring = boards | flagstones

pub table Level | title: Str   | flooring: Flooring | hue: Int {
  garret        | "Garret"     | :boards            | 26
  scullery      | "Scullery"   | :flagstones        | 18
  library       | "Library"    | :boards            | 8
  undercroft    | "Undercroft" | :flagstones        | 225
  glasshouse    | "Glasshouse" | :flagstones        | 165
  study         | "Study"      | :boards            | 285
  spare         | "Spare Room" | :boards            | 200
  guest         | "Guest Room" | :boards            | 335
}

pub Level is Json

// The six rooms of the apprenticeship, whose plans never change.
pub const lessons: List<Level> = [:garret, :scullery, :library, :undercroft, :glasshouse, :study]

pub fn Level.is_lesson(self) -> Bool { lessons.has(self) }

pub fn Level.next(self) -> Level? { lessons.get(Int(self) + 1) }

pub spec fn Level.admits(self, plan: Plan) -> Bool {
  if @is_lesson() { plan == plan_of(self) } else { flaw_in(plan) is none }
}

// The plan that a room starts with.
pub table plan_of(level: Level) -> Plan {
  :garret     => plans.garret
  :scullery   => plans.scullery
  :library    => plans.library
  :undercroft => plans.undercroft
  :glasshouse => plans.glasshouse
  :study      => plans.study
  :spare      => plans.bare_room
  :guest      => plans.bare_room
}

pub table story_of(level: Level) -> Str {
  :garret     => "Now join your circle to the furniture, so that Grub has to go the long way round."
  :scullery   => "Needle slips through cracks that stop Lummox, but Lummox is twice as quick."
  :library    => "The shelves are half a maze already. A few short strokes will finish the job."
  :undercroft => "There's little chalk, and only fat imps. To them, a few well-placed dots are as good as a wall."
  :glasshouse => "They come from three sides, and there's nothing to build on but flowerpots."
  :study      => "Your master is away, and every imp in the house knows it."
  :spare      => "This room is yours to furnish. Make it last until dawn, then dare a friend to sleep in it."
  :guest      => "A friend has seen the dawn in this room, and dares you to do better."
}
