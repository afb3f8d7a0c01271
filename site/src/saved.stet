// Keeps the player's progress in the browser, and holds on to any that there's no room for.
import storage
import time { Date }
import ./day { Stage }
import ./game { Puzzle }
import ./grid { Cell }
import ./playback
import ./progress { Progress, Record, read_progress }
import ./reset_offer
import ./unsaved { Unsaved }
import ./warning

const key = "progress"

live slot = storage.slot(
  key,
  Progress {},
  from_text: read_progress,
  shows_notice: false,
  on.outside_change: follow_other_tab(),
)

// There's a backlog from a save that fails until one that works.
var backlog: Backlog? = none

pub live progress = @backlog?.progress() else @slot.value

pub fn change(day: Date, stage: Stage, puzzle: Puzzle, make_change: pure fn(edit Record)) {
  catch_up()
  drops_before = copy @progress.record(day, stage).drops
  write(day, stage, make_change)
  if @slot.has_failed { hold_on_to(day, stage, puzzle, drops_before) } else { @backlog = none }
  warning.note_save(:progress, @backlog is not none)
}

fn write(day: Date, stage: Stage, make_change: pure fn(edit Record)) {
  if @backlog is none {
    @slot.change(it => it.change(day, stage, make_change))
  } else {
    // After a failure, the slot's `change` won't write over what other tabs have saved since.
    var changed = copy @progress
    changed.change(day, stage, make_change)
    @slot.set(changed)
  }
}

fn follow_other_tab() {
  // What's being played out here may no longer lead to the saved game.
  if playback.is_own_drop { playback.skip() }
  reset_offer.end_if_played_since(@progress)
}

// The play that this tab couldn't save, and the newest save for it to join. A long save is slow to
// read, so its text is kept to tell when it has changed.
data Backlog { unsaved: Unsaved, stored: Progress = Progress {}, stored_text: Text = "" }

fn Backlog.progress(self) -> Progress { @unsaved.added_to(@stored) }

fn Backlog.take_in(edit self, text: Str) {
  if text == @stored_text { return }
  @stored = read_progress(text) else Progress {}
  @stored_text = text
}

// The slot still has the record that it couldn't save.
fn hold_on_to(day: Date, stage: Stage, puzzle: Puzzle, drops_before: [Cell]) {
  record = @slot.value.record(day, stage)
  var held = @backlog.take() else Backlog { unsaved: Unsaved() }
  held.unsaved.note(day, stage, puzzle, record, record.drops != drops_before)
  held.take_in(read_storage())
  @backlog = held
}

// A slot stops hearing other tabs after a failure, so this listens on the backlog's behalf. It has
// no value for anything to read, and works just by being here.
live backlog_listener = storage.watch(key, on.outside_change: catch_up())

fn catch_up() {
  if @backlog is none or @backlog?.stored_text == read_storage() { return }
  if edit @backlog is some(held) { held.take_in(read_storage()) }
  follow_other_tab()
}

fn read_storage() -> Text { Storage.get(:local, key) else "" }
