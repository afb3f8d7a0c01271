// Keeps the player's progress in the browser, and holds on to any that there's no room for.
import storage
import time { Date }
import ./day { Stage }
import ./game { Puzzle }
import ./progress { Progress, Record, read_progress }
import ./session { follow_other_tab }
import ./unsaved { Unsaved }
import ./warning

const key = "progress"

live slot = storage.slot(
  key,
  Progress {},
  from_text: read_progress,
  shows_notice: false,
  on.outside_change: follow_other_tab(),
)

// After a failed save, a slot stops hearing other tabs, and its `change` won't write over what they
// save. So until a save works again, the page follows storage for itself, and writes with `set`.
live other_tabs = storage.watch(key, on.outside_change: catch_up())
var stored_text = ""
live stored = read_progress(@stored_text) else Progress {}
var unsaved = Unsaved()

pub live progress = if @slot.has_failed { @unsaved.added_to(@stored) } else { @slot.value }

fn catch_up() {
  if not @slot.has_failed or read_storage() == @stored_text { return }
  @stored_text = read_storage()
  follow_other_tab()
}

pub fn change(day: Date, stage: Stage, puzzle: Puzzle, make_change: pure fn(edit Record)) {
  catch_up()
  drops_before = copy @progress.record(day, stage).drops
  if @slot.has_failed {
    var changed = copy @progress
    changed.change(day, stage, make_change)
    @slot.set(changed)
  } else {
    @slot.change(it => it.change(day, stage, make_change))
  }

  if @slot.has_failed {
    record = @slot.value.record(day, stage)
    @unsaved.note(day, stage, puzzle, record, record.drops != drops_before)
    @stored_text = read_storage()
  } else {
    @unsaved = Unsaved()
  }

  warning.note_save(:progress, @slot.has_failed)
}

fn read_storage() -> Text { Storage.get(:local, key) else "" }
