// A layout and the strokes that saw the night out in it, as they go from one player to another.
import codec
import json { Json }
import ./drawing { Drawing, next_stroke_is_allowed, strokes_settle_the_rest }
import ./layout { Layout, flaw_in, is_same_layout }
import ./night { first_arrival }
import ./notation { read_whole_drawing, write_drawing }

pub data Dare { layout: Layout, strokes: Text }

pub Dare is Json

pub fn Dare.new(drawing: Drawing) -> Dare {
  require flaw_in(drawing.room.plan) is none

  Dare { layout: drawing.room.plan, strokes: write_drawing(drawing) }
}

// This is none if it breaks a rule, or doesn't last until dawn.
pub fn Dare.senders_drawing(self) -> Drawing? {
  claim if result is some(drawing) { drawing.room.plan == @layout and drawing.lasts_until_dawn() }

  drawing = try read_whole_drawing(@layout, @strokes)
  if drawing.lasts_until_dawn() { drawing } else { none }
}

pub fn Dare.is_same_as(self, other: Dare) -> Bool {
  @strokes == other.strokes and is_same_layout(@layout, other.layout)
}

pub fn write_dare(dare: Dare) -> Text { codec.base64_url(json.encode(dare)) }

// The text may have been written by anyone.
pub fn read_dare(text: Str) -> Dare? {
  claim if result is some(dare) { dare.senders_drawing() is not none }

  bytes = try codec.from_base64(text)
  dare = try json.try_decode<Dare>(try bytes.utf8())
  if dare.senders_drawing() is none { none } else { dare }
}

// Any dare that can be copied opens, with the very layout, strokes and time that were sent.
pub proof fn arrives_as_sent(drawing: Drawing) {
  require flaw_in(drawing.room.plan) is none and drawing.lasts_until_dawn()
  claim read_dare(write_dare(Dare(drawing))) is some(dare)
    and dare.layout == drawing.room.plan
    and dare.senders_drawing() is some(again)
    and again.strokes == drawing.strokes
    and first_arrival(again.routes) == first_arrival(drawing.routes)

  if read_whole_drawing(drawing.room.plan, write_drawing(drawing)) is some(again) {
    strokes_settle_the_rest(drawing, again)
  }
}

// What would be unfair: a dare that can't be won with its chalk. A guest who repeats the sender's
// strokes exactly is allowed each one whole, and then lasts until dawn.
pub proof fn can_be_won(dare: Dare, senders: Drawing, guests: Drawing) {
  require dare.senders_drawing() == senders
  require guests.room.plan == dare.layout and guests.strokes.is_prefix_of(senders.strokes)
  claim match senders.strokes.get(guests.strokes.size) {
    some(hint) => guests.allows(hint)
    none => guests.lasts_until_dawn()
  }

  if guests.strokes.size < senders.strokes.size {
    next_stroke_is_allowed(senders, guests)
  } else {
    strokes_settle_the_rest(senders, guests)
  }
}
