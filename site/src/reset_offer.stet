// After a Reset, Undo offers to bring back the whole game.
import time { Date }
import ./day { Stage }
import ./grid { Cell }
import ./progress { Progress, Record }

// A dune, and its record as it was before the Reset.
data Offer { day: Date, stage: Stage, record: Record }

var offer: Offer? = none

// The drops that Undo would bring back.
pub live drops: List<Cell>? = @offer?.record.drops

// With no drops there's nothing to offer, so a second Reset leaves the first one's offer alone.
pub fn make(day: Date, stage: Stage, record: Record) {
  if not record.drops.is_empty() { @offer = Offer { day, stage, record } }
}

pub fn end() { @offer = none }

// `progress` is as another tab has left it.
pub fn end_if_played_since(progress: Progress) {
  made = @offer else return
  if not progress.record(made.day, made.stage).is_reset_of(made.record) { end() }
}
