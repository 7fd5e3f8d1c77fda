// What the browser keeps between visits.
import json { Json }
import storage
import ./level { Level }
import ./rules/night { dawn }

data Progress is Json {
  level: Level = :garret,
  drawings: Map<Level, Text> = Map(),
  best_arrivals: Map<Level, Int> = Map(),
}

live saved = storage.slot("progress", Progress {})

pub live last_level = @saved.value.level

pub fn drawing_in(level: Level) -> Text { @saved.value.drawings.get(level) else "" }

// The longest that the first imp has been kept from the bed, on a night that was played out.
pub fn best_in(level: Level) -> Int? { @saved.value.best_arrivals.get(level) }

pub fn has_survived(level: Level) -> Bool { best_in(level) is some(best) and best >= dawn }

pub fn keep_level(level: Level) { @saved.change(it => it.level = level) }

pub fn keep_drawing(level: Level, text: Str) { @saved.change(it => it.drawings[level] = text) }

pub fn keep_night(level: Level, arrival: Int) {
  @saved.change(it => it.best_arrivals[level] = max(it.best_arrivals.get(level) else 0, arrival))
}
