// After a Reset, Undo offers to bring back the whole game.
import ./grid { Cell }
import ./progress { Record }

// The open dune's record as it was before the Reset.
var before_reset: Record? = none

// The drops that Undo would bring back.
pub live drops: List<Cell>? = @before_reset?.drops

// With no drops there's nothing to offer, so a second Reset leaves the first one's offer alone.
pub fn make(record: Record) {
  if not record.drops.is_empty() { @before_reset = record }
}

pub fn end() { @before_reset = none }

// `record` is the open dune's, as another tab has left it.
pub fn end_if_played_since(record: Record) {
  if @before_reset is some(earlier) and not record.is_reset_of(earlier) { end() }
}
