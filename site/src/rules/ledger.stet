// What's kept between visits: the latest room, each room's drawing and best night, and the Spare
// Room's layout.
import json { Json }
import ../level { Level, plan_of }
import ./drawing { drawing_with }
import ./floor { Entry, Floor }
import ./layout { Layout, is_same_layout }
import ./night { dawn, first_arrival }
import ./notation { read_drawing, write_drawing }
import ./plan { Plan }

pub type Ledger {
  pub readonly level: Level = :garret,
  drawings: Map<Level, Text> = Map(),
  best_arrivals: Map<Level, Int> = Map(),
  spare_layout: Layout? = none,

  // The layout that earned the Spare Room's best.
  best_layout: Layout? = none,
}
  // In the six lessons, a room's best never falls, and is never forgotten.
  claim every method { @keeps_the_bests_of(old self) }

pub Ledger is Json

spec fn Ledger.keeps_the_bests_of(self, earlier: Ledger) -> Bool {
  every level: Level {
    if level.is_lesson() and earlier.best_in(level) is some(was) {
      @best_in(level) is some(now) and now >= was
    }
  }
}

spec fn Ledger.differs_only_in(self, level: Level, earlier: Ledger) -> Bool {
  every other: Level {
    other == level
      or (@entry_in(other) == earlier.entry_in(other) and @best_in(other) == earlier.best_in(other))
  }
}

pub fn Ledger.new() -> Ledger { Ledger {} }

// The text may have been changed by anyone. This is none if it isn't a JSON object.
pub fn read_ledger(text: Str) -> Ledger? {
  var ledger = try decode(text)
  if ledger.spare_layout is some(layout) and drawing_with(layout, []) is :refused(_) {
    ledger.spare_layout = none
  }

  ledger
}

fn decode(text: Str) -> Ledger? {
  whole = json.try_decode<Ledger>(text) else return salvage(text)
  if whole.best_arrivals.values().all(is_a_best) { whole } else { salvage(text) }
}

fn is_a_best(minutes: Int) -> Bool { minutes >= 0 }

// Reads each entry by itself, and passes over those that can't be read.
fn salvage(text: Str) -> Ledger? {
  options = json.Options { allow_duplicates: true, keep_deeper_raw: true }
  saved = json.parse_with(text, options) catch _ { return none }
  if saved.root().as_object() is none { return none }
  Ledger {
    level: saved.at("level").decode<Level>() catch _ { :garret },
    drawings: readable_entries<Text>(saved.at("drawings"), _ => true),
    best_arrivals: readable_entries<Int>(saved.at("best_arrivals"), is_a_best),
    spare_layout: readable<Layout>(saved.at("spare_layout")),
    best_layout: readable<Layout>(saved.at("best_layout")),
  }
}

fn readable<T: Json + Owned>(node: json.Node) -> T? {
  node.decode<T>() catch _ { return none }
}

fn readable_entries<T: Json + Owned>(list: json.Node, is_valid: fn(T) -> Bool) -> Map<Level, T> {
  var entries = Map<Level, T>()
  for item in list.as_list() else json.no_items {
    (level, value) = item.decode<(Level, T)>() catch _ { continue }
    if is_valid(value) { entries[level] = value }
  }

  entries
}

// This is none for a room that hasn't been furnished, or whose layout was passed over.
fn Ledger.layout_in(self, level: Level) -> Layout? {
  if level == :spare { @spare_layout } else { none }
}

fn Ledger.plan_in(self, level: Level) -> Plan {
  claim level.admits(result)

  if @layout_in(level) is some(layout) { layout } else { plan_of(level) }
}

// A drawing is passed over with its layout.
fn Ledger.text_in(self, level: Level) -> Text {
  if level.is_lesson() or @layout_in(level) is not none { @drawings.get(level) else "" } else { "" }
}

pub fn Ledger.entry_in(self, level: Level) -> Entry {
  Entry { plan: @plan_in(level), strokes: @text_in(level) }
}

pub fn Ledger.floor_in(self, level: Level) -> Floor {
  claim result.level == level

  Floor(level, read_drawing(@plan_in(level), @text_in(level)))
}

// The longest that the first imp has been kept from the bed, on a night that was played out.
pub fn Ledger.best_in(self, level: Level) -> Int? { @best_on(level, @plan_in(level)) }

// The best that the room would show if it had this plan.
fn Ledger.best_on(self, level: Level, plan: Plan) -> Int? {
  if level == :spare and not is_same_layout(try @best_layout, plan) { return none }
  @best_arrivals.get(level)
}

pub fn Ledger.has_survived(self, level: Level) -> Bool {
  @best_in(level) is some(best) and best >= dawn
}

pub fn Ledger.keep_level(edit self, level: Level) {
  claim identical(self, Ledger { ..old self, level })

  @level = level
}

pub fn Ledger.keep_floor(edit self, floor: Floor) {
  // The next visit to that room finds the same plan and strokes, and no other room is touched.
  claim if @floor_in(floor.level) returns again {
    again.drawing.room.plan == floor.drawing.room.plan
      and again.drawing.strokes == floor.drawing.strokes
  }

  claim @differs_only_in(floor.level, old self)
  claim identical(self, Ledger { ..old self, drawings: @drawings, spare_layout: @spare_layout })

  if floor.level == :spare { @spare_layout = floor.drawing.room.plan }
  @drawings[floor.level] = write_drawing(floor.drawing)
}

pub fn Ledger.keep_night(edit self, floor: Floor) {
  spec tonight = first_arrival(floor.drawing.routes)
  spec plan = floor.drawing.room.plan
  claim @best_on(floor.level, plan)
    == max(tonight, (old self).best_on(floor.level, plan) else tonight)
  claim @differs_only_in(floor.level, old self)
  claim identical(self, Ledger {
    ..old self,
    best_arrivals: @best_arrivals,
    best_layout: @best_layout,
  })

  // The Spare Room's best then shows in no other layout.
  claim if floor.level == :spare {
    every other: Plan {
      is_same_layout(plan, other) or @best_on(:spare, other) is none
    }
  }

  // Only a dawn earns a sun.
  claim if @plan_in(floor.level) == plan {
    @has_survived(floor.level)
      == ((old self).has_survived(floor.level) or floor.drawing.lasts_until_dawn())
  }

  earlier = @best_on(floor.level, floor.drawing.room.plan) else 0
  @best_arrivals[floor.level] = max(earlier, first_arrival(floor.drawing.routes))
  if floor.level == :spare { @best_layout = floor.drawing.room.plan }
}
