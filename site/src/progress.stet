// What the browser keeps between visits.
import storage
import ./level { Level }
import ./rules/dare { Dare }
import ./rules/floor { Floor }
import ./rules/ledger { Ledger }
import ./rules/salvage { read_ledger }

live saved = storage.slot("progress", Ledger(), from_text: read_ledger)

pub live ledger = @saved.value

pub fn read_again() { @saved.read_again() }

pub fn keep_level(level: Level) { @saved.change(it => it.keep_level(level)) }

pub fn keep_floor(floor: Floor) { @saved.change(it => it.keep_floor(floor)) }

pub fn keep_night(floor: Floor) { @saved.change(it => it.keep_night(floor)) }

pub fn keep_dare(dare: Dare) { @saved.change(it => it.keep_dare(dare)) }
