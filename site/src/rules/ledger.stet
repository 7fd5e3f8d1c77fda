// What's kept between visits: the latest room, and each room's drawing and best night.
import json { Json }
import ../level { Level, plan_of }
import ./floor { Floor }
import ./night { dawn, first_arrival }
import ./notation { read_drawing, write_drawing }

pub type Ledger {
  pub readonly level: Level = :garret,
  drawings: Map<Level, Text> = Map(),
  best_arrivals: Map<Level, Int> = Map(),
}
  // A room's best never falls, and is never forgotten.
  claim every method { @keeps_the_bests_of(old self) }

pub Ledger is Json

spec fn Ledger.keeps_the_bests_of(self, earlier: Ledger) -> Bool {
  every level: Level {
    if earlier.best_in(level) is some(was) { @best_in(level) is some(now) and now >= was }
  }
}

pub fn Ledger.new() -> Ledger { Ledger {} }

// The text may have been changed by anyone. This is none if it isn't a JSON object.
pub fn read_ledger(text: Str) -> Ledger? {
  whole = json.try_decode<Ledger>(text) else return salvage(text)
  if whole.best_arrivals.values().all(is_a_best) { whole } else { salvage(text) }
}

fn is_a_best(minutes: Int) -> Bool { minutes >= 0 }

// Reads each entry by itself, and passes over those that can't be read.
fn salvage(text: Str) -> Ledger? {
  options = json.Options { allow_duplicates: true, keep_deeper_raw: true }
  saved = json.parse_with(text, options) catch _ { return none }
  if saved.root().as_object() is none { return none }
  Ledger {
    level: saved.at("level").decode<Level>() catch _ { :garret },
    drawings: readable_entries<Text>(saved.at("drawings"), _ => true),
    best_arrivals: readable_entries<Int>(saved.at("best_arrivals"), is_a_best),
  }
}

fn readable_entries<T: Json + Owned>(list: json.Node, is_valid: fn(T) -> Bool) -> Map<Level, T> {
  var entries = Map<Level, T>()
  for item in list.as_list() else json.no_items {
    (level, value) = item.decode<(Level, T)>() catch _ { continue }
    if is_valid(value) { entries[level] = value }
  }

  entries
}

pub fn Ledger.text_in(self, level: Level) -> Text { @drawings.get(level) else "" }

pub fn Ledger.floor_in(self, level: Level) -> Floor {
  claim result.level == level

  Floor(level, read_drawing(plan_of(level), @text_in(level)))
}

// The longest that the first imp has been kept from the bed, on a night that was played out.
pub fn Ledger.best_in(self, level: Level) -> Int? { @best_arrivals.get(level) }

pub fn Ledger.has_survived(self, level: Level) -> Bool {
  @best_in(level) is some(best) and best >= dawn
}

pub fn Ledger.keep_level(edit self, level: Level) {
  claim identical(self, Ledger { ..old self, level })

  @level = level
}

pub fn Ledger.keep_floor(edit self, floor: Floor) {
  // The next visit to that room finds the same strokes, and no other room is touched.
  claim if @floor_in(floor.level) returns again { again.drawing.strokes == floor.drawing.strokes }
  claim every other: Level {
    other == floor.level or @text_in(other) == (old self).text_in(other)
  }

  claim identical(self, Ledger { ..old self, drawings: @drawings })

  @drawings[floor.level] = write_drawing(floor.drawing)
}

pub fn Ledger.keep_night(edit self, floor: Floor) {
  spec tonight = first_arrival(floor.drawing.routes)
  claim @best_in(floor.level) == max(tonight, (old self).best_in(floor.level) else tonight)
  claim every other: Level {
    other == floor.level or @best_in(other) == (old self).best_in(other)
  }

  claim identical(self, Ledger { ..old self, best_arrivals: @best_arrivals })

  // Only a dawn earns a sun.
  claim @has_survived(floor.level)
    == ((old self).has_survived(floor.level) or floor.drawing.lasts_until_dawn())

  arrival = first_arrival(floor.drawing.routes)
  @best_arrivals[floor.level] = max(@best_in(floor.level) else 0, arrival)
}
