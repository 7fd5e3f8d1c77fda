// The six rooms that the apprentice is put to bed in.
import json { Json }
import ./plans
import ./rules/plan { Plan }

pub type Flooring = boards | flagstones

pub table Level | title: Str   | flooring: Flooring | hue: Int {
  garret        | "Garret"     | :boards            | 26
  scullery      | "Scullery"   | :flagstones        | 18
  library       | "Library"    | :boards            | 8
  undercroft    | "Undercroft" | :flagstones        | 225
  glasshouse    | "Glasshouse" | :flagstones        | 165
  study         | "Study"      | :boards            | 285
}

pub Level is Json

pub fn Level.next(self) -> Level? { Level.all.get(Int(self) + 1) }

pub table plan_of(level: Level) -> Plan {
  :garret     => plans.garret
  :scullery   => plans.scullery
  :library    => plans.library
  :undercroft => plans.undercroft
  :glasshouse => plans.glasshouse
  :study      => plans.study
}

pub table story_of(level: Level) -> Str {
  :garret     => "Now join your circle to the furniture, so that Grub has to go the long way round."
  :scullery   => "Needle slips through cracks that stop Lummox, but Lummox is twice as quick."
  :library    => "The shelves are half a maze already. A few short strokes will finish the job."
  :undercroft => "There's little chalk, and only fat imps. To them, a few well-placed dots are as good as a wall."
  :glasshouse => "They come from three sides, and there's nothing to build on but flowerpots."
  :study      => "Your master is away, and every imp in the house knows it."
}
