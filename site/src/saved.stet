// Keeps the player's progress in the browser. Any that there's no room for goes to the backlog.
import storage
import time { Date }
import ./backlog
import ./day { Stage }
import ./game { Puzzle }
import ./playback
import ./progress { Progress, Record, read_progress }
import ./reset_offer
import ./warning

const key = "progress"

live slot = storage.slot(
  key,
  Progress {},
  from_text: read_progress,
  shows_notice: false,
  on.outside_change: follow_other_tab(),
)

// A slot stops hearing other tabs after a failure, so this listens on the backlog's behalf. It has
// no value for anything to read, and works just by being here.
live backlog_listener = storage.watch(key, on.outside_change: catch_up())

pub live progress = backlog.progress() else @slot.value

pub fn change(day: Date, stage: Stage, puzzle: Puzzle, make_change: pure fn(edit Record)) {
  catch_up()
  drops_before = copy @progress.record(day, stage).drops
  write(day, stage, make_change)
  if @slot.has_failed {
    // The slot still has the record that it couldn't save.
    record = @slot.value.record(day, stage)
    backlog.add(day, stage, puzzle, record, record.drops != drops_before, read_storage())
  } else {
    backlog.clear()
  }

  warning.note_save(:progress, backlog.exists)
}

fn write(day: Date, stage: Stage, make_change: pure fn(edit Record)) {
  if backlog.exists {
    // After a failure, the slot's `change` won't write over what other tabs have saved since.
    var changed = copy @progress
    changed.change(day, stage, make_change)
    @slot.set(changed)
  } else {
    @slot.change(it => it.change(day, stage, make_change))
  }
}

fn catch_up() {
  if backlog.exists and backlog.take_in(read_storage()) { follow_other_tab() }
}

fn follow_other_tab() {
  // What's being played out here may no longer lead to the saved game.
  if playback.is_own_drop { playback.skip() }
  reset_offer.end_if_played_since(@progress)
}

fn read_storage() -> Text { Storage.get(:local, key) else "" }
