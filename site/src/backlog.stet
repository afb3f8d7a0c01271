// What a tab keeps from a save that fails until one that works: its own unsaved play, and the
// newest save for that to join.
import time { Date }
import ./day { Stage }
import ./game { Puzzle }
import ./progress { Progress, Record, read_progress }
import ./unsaved { Unsaved }

data Backlog { unsaved: Unsaved, stored_text: Text }

var backlog: Backlog? = none

pub live exists = @backlog is not none

// A long save is slow to read. With these two steps, it's only read when its text has changed.
live stored_text = @backlog?.stored_text else ""
live stored = read_progress(@stored_text) else Progress {}

pub fn progress() -> Progress? { @backlog?.unsaved.added_to(@stored) }

// Holds on to a record that couldn't be saved. `stored_text` is what storage has instead.
pub fn add(
  day: Date,
  stage: Stage,
  puzzle: Puzzle,
  record: Record,
  has_new_drops: Bool,
  stored_text: Str,
) {
  var unsaved = @backlog?.unsaved else Unsaved()
  unsaved.note(day, stage, puzzle, record, has_new_drops)
  @backlog = Backlog { unsaved, stored_text }
}

// Returns whether storage's text is news.
pub fn take_in(stored_text: Str) -> Bool {
  if stored_text == @stored_text { return false }
  if edit @backlog is some(backlog) { backlog.stored_text = stored_text }
  true
}

pub fn clear() { @backlog = none }
