// The play that one tab hasn't been able to save, and how it joins what other tabs have saved.
import time { Date }
import ./day { Stage }
import ./game { Puzzle }
import ./goals { Goal }
import ./progress { Progress, Record }

// `has_own_game` is false if the tab has left the dune's drops alone, as a hint does.
data Entry { puzzle: Puzzle, record: Record, has_own_game: Bool }

pub type Unsaved { entries: Map<(Date, Stage), Entry> }

pub fn Unsaved.new() -> Unsaved { Unsaved { entries: Map() } }

// Keeps a dune's record as a move has left it.
pub fn Unsaved.note(
  edit self,
  day: Date,
  stage: Stage,
  puzzle: Puzzle,
  record: Record,
  has_new_drops: Bool,
) {
  has_own_game = has_new_drops or @entries.get((day, stage))?.has_own_game == true
  @entries[(day, stage)] = Entry { puzzle, record, has_own_game }
}

pub fn Unsaved.added_to(self, stored: Progress) -> Progress {
  // Nothing that was won in this tab, or in another, is lost.
  claim every key, record in stored.records {
    result.records.get(key) is some(now) and keeps_winnings(now, record)
  }

  claim every dune, entry in @entries {
    keeps_winnings(result.record(dune.0, dune.1), entry.record)
  }

  var progress = stored
  for dune, entry in @entries {
    progress.change(dune.0, dune.1, record => {
      record.merge(entry.puzzle, entry.record)
      if entry.has_own_game { record.drops = entry.record.drops }
    })
  }

  progress
}

spec fn keeps_winnings(now: Record, earlier: Record) -> Bool {
  now.best >= earlier.best
    and (now.had_hint or not earlier.had_hint)
    and every goal: Goal { now.stars.has(goal) or not earlier.stars.has(goal) }
}
