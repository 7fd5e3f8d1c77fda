// What's kept between visits: the latest room, each room's drawing and best night, the Spare Room's
// layout, and the Guest Room's dare.
import json { Json }
import ../level { Level, plan_of }
import ./dare { Dare }
import ./floor { Entry, Floor }
import ./layout { Layout, is_same_layout }
import ./night { dawn, first_arrival }
import ./notation { read_drawing, write_drawing }
import ./plan { Plan }

pub type Ledger {
  pub readonly level: Level = :garret,
  pub readonly drawings: Map<Level, Text> = Map(),
  pub readonly best_arrivals: Map<Level, Int> = Map(),
  pub readonly spare_layout: Layout? = none,

  // The layout that earned the Spare Room's best.
  pub readonly best_layout: Layout? = none,
  pub readonly dare: Dare? = none,
}
  // In the six lessons, a room's best never falls, and is never forgotten.
  claim every method { @keeps_the_bests_of(old self) }

pub Ledger is Json

spec fn Ledger.keeps_the_bests_of(self, earlier: Ledger) -> Bool {
  every level: Level {
    if level.is_lesson() and earlier.best_in(level) is some(was) {
      @best_in(level) is some(now) and now >= was
    }
  }
}

spec fn Ledger.differs_only_in(self, level: Level, earlier: Ledger) -> Bool {
  every other: Level {
    other == level
      or (@entry_in(other) == earlier.entry_in(other) and @best_in(other) == earlier.best_in(other))
  }
}

pub fn Ledger.new() -> Ledger { Ledger {} }

pub fn Ledger.from_parts(
  level: Level,
  take drawings: Map<Level, Text>,
  take best_arrivals: Map<Level, Int>,
  take spare_layout: Layout? = none,
  take best_layout: Layout? = none,
  take dare: Dare? = none,
) -> Ledger {
  Ledger { level, drawings, best_arrivals, spare_layout, best_layout, dare }
}

pub fn Ledger.pass_over_spare_layout(edit self) { @spare_layout = none }

pub fn Ledger.pass_over_dare(edit self) { @dare = none }

// All that's kept for one room.
data Record {
  plan: Plan,
  strokes: Text = "",
  dare: Dare? = none,
  best: Int? = none,
  can_be_entered: Bool = true,

  // Such a room's drawing and best are each saved with their layout, and only count in that one.
  keeps_layouts: Bool = false,
  best_layout: Layout? = none,
}

// What each kind of room keeps. Showing a room and saving it both go by this.
fn Ledger.record_of(self, level: Level) -> Record {
  claim level.admits(result.plan)

  (strokes, best) = (@drawings.get(level) else "", @best_arrivals.get(level))
  match level {
    // The Spare Room is bare until it has a layout, and a drawing is passed over with its layout.
    :spare => Record {
      plan: @spare_layout else plan_of(level),
      strokes: if @spare_layout is none { "" } else { strokes },
      best,
      keeps_layouts: true,
      best_layout: @best_layout,
    }

    // The Guest Room has its dare's layout, and there's no such room without one.
    :guest => match @dare {
      some(dare) => Record { plan: dare.layout, strokes, dare, best }
      none => Record { plan: plan_of(level), can_be_entered: false }
    }

    // Each of the six lessons has a plan that never changes.
    else => Record { plan: plan_of(level), strokes, best }
  }
}

// The best that the room would show if it had this plan.
fn Record.best_with_plan(self, plan: Plan) -> Int? {
  if @keeps_layouts and not is_same_layout(try @best_layout, plan) { return none }
  @best
}

pub fn Ledger.can_enter(self, level: Level) -> Bool { @record_of(level).can_be_entered }

// This is false once another dare has taken the place of the floor's.
fn Ledger.accepts(self, floor: Floor) -> Bool {
  claim result == (floor.level != :guest or (@dare is not none and floor.dare == @dare))

  record = @record_of(floor.level)
  record.can_be_entered and floor.dare == record.dare
}

pub fn Ledger.entry_in(self, level: Level) -> Entry {
  Record { plan, strokes, dare, .. } = @record_of(level)
  Entry { plan, strokes, dare }
}

// This is false once another tab, or a new dare, has changed what's saved for the floor's room.
pub fn Ledger.holds(self, floor: Floor) -> Bool { @entry_in(floor.level) == floor.entry() }

pub fn Ledger.floor_in(self, level: Level) -> Floor {
  claim result.level == level

  record = @record_of(level)
  Floor(level, read_drawing(record.plan, record.strokes), dare: record.dare)
}

// The longest that the first imp has been kept from the bed, on a night that was played out.
pub fn Ledger.best_in(self, level: Level) -> Int? {
  record = @record_of(level)
  record.best_with_plan(record.plan)
}

pub fn Ledger.has_survived(self, level: Level) -> Bool {
  @best_in(level) is some(best) and best >= dawn
}

pub fn Ledger.keep_level(edit self, level: Level) {
  claim identical(self, Ledger { ..old self, level })

  @level = level
}

pub fn Ledger.keep_floor(edit self, floor: Floor) {
  // The next visit to that room finds the same plan and strokes, and no other room is touched.
  claim if old @accepts(floor) and @floor_in(floor.level) returns again {
    again.drawing.room.plan == floor.drawing.room.plan
      and again.drawing.strokes == floor.drawing.strokes
  }

  claim @differs_only_in(floor.level, old self)
  claim identical(self, Ledger { ..old self, drawings: @drawings, spare_layout: @spare_layout })

  if not @accepts(floor) { return }
  if @record_of(floor.level).keeps_layouts { @spare_layout = floor.drawing.room.plan }
  @drawings[floor.level] = write_drawing(floor.drawing)
}

pub fn Ledger.keep_night(edit self, floor: Floor) {
  spec tonight = first_arrival(floor.drawing.routes)
  spec plan = floor.drawing.room.plan
  claim if old @accepts(floor) {
    @record_of(floor.level).best_with_plan(plan)
      == max(tonight, (old self).record_of(floor.level).best_with_plan(plan) else tonight)
  } else {
    identical(self, old self)
  }

  claim @differs_only_in(floor.level, old self)
  claim identical(self, Ledger {
    ..old self,
    best_arrivals: @best_arrivals,
    best_layout: @best_layout,
  })

  // The Spare Room's best then shows in no other layout.
  claim if floor.level == :spare {
    every other: Plan {
      is_same_layout(plan, other) or @record_of(:spare).best_with_plan(other) is none
    }
  }

  // Only a dawn earns a sun.
  claim if @accepts(floor) and @record_of(floor.level).plan == plan {
    @has_survived(floor.level)
      == ((old self).has_survived(floor.level) or floor.drawing.lasts_until_dawn())
  }

  if not @accepts(floor) { return }
  record = @record_of(floor.level)
  earlier = record.best_with_plan(floor.drawing.room.plan) else 0
  @best_arrivals[floor.level] = max(earlier, first_arrival(floor.drawing.routes))
  if record.keeps_layouts { @best_layout = floor.drawing.room.plan }
}

pub fn Ledger.keep_dare(edit self, dare: Dare) {
  claim if old @dare is some(kept) and kept.is_same_as(dare) {
    identical(self, old self)
  } else {
    @entry_in(:guest) == Entry { plan: dare.layout, strokes: "", dare } and @best_in(:guest) is none
  }

  // A dare opens the layout that was sent, and touches no other room.
  claim is_same_layout(@record_of(:guest).plan, dare.layout) and @differs_only_in(:guest, old self)

  if @dare is some(kept) and kept.is_same_as(dare) { return }
  @dare = dare
  @drawings.swap_remove(:guest)
  @best_arrivals.swap_remove(:guest)
}
