// Reading a Ledger from saved text, which may be damaged, or may have been changed by anyone.
import json { Json }
import ../level { Level }
import ./dare { Dare }
import ./layout { Layout }
import ./ledger { Ledger }
import ./notation { read_whole_drawing, without_garbled_strokes }

// Whatever can't be read, or breaks a rule, is passed over. This is none if it isn't a JSON object.
pub fn read_ledger(text: Str) -> Ledger? {
  var ledger = try decode(text)
  strokes = without_garbled_strokes(ledger.entry_in(:spare).strokes)
  if ledger.spare_layout is some(layout) and read_whole_drawing(layout, strokes) is none {
    ledger.pass_over_spare_layout()
  }

  if ledger.dare is some(dare) and dare.senders_drawing() is none { ledger.pass_over_dare() }
  ledger
}

fn decode(text: Str) -> Ledger? {
  whole = json.try_decode<Ledger>(text) else return salvage(text)
  if whole.best_arrivals.values().all(is_a_best) { whole } else { salvage(text) }
}

fn is_a_best(minutes: Int) -> Bool { minutes >= 0 }

// Reads each entry by itself, and passes over those that can't be read.
fn salvage(text: Str) -> Ledger? {
  options = json.Options { allow_duplicates: true, keep_deeper_raw: true }
  saved = json.parse_with(text, options) catch _ { return none }
  if saved.root().as_object() is none { return none }
  Ledger.from_parts(
    saved.at("level").decode<Level>() catch _ { :garret },
    readable_entries<Text>(saved.at("drawings"), _ => true),
    readable_entries<Int>(saved.at("best_arrivals"), is_a_best),
    spare_layout: readable<Layout>(saved.at("spare_layout")),
    best_layout: readable<Layout>(saved.at("best_layout")),
    dare: readable<Dare>(saved.at("dare")),
  )
}

fn readable<T: Json + Owned>(node: json.Node) -> T? {
  node.decode<T>() catch _ { return none }
}

fn readable_entries<T: Json + Owned>(list: json.Node, is_valid: fn(T) -> Bool) -> Map<Level, T> {
  var entries = Map<Level, T>()
  for item in list.as_list() else json.no_items {
    (level, value) = item.decode<(Level, T)>() catch _ { continue }
    if is_valid(value) { entries[level] = value }
  }

  entries
}
