// The room that's being played.
import ./level { Level }

pub var level = Level.garret

pub fn enter(next: Level) { @level = next }
