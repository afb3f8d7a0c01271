// What's saved of each dune that has been played.
import json { Json }
import time { Date }
import ./day { Stage }
import ./game { Puzzle, ends_with_score, score_of, up_to_last_score }
import ./goals { Goal }
import ./grid { Cell }
import ./leftovers { leftovers_are_left_out, with_leftovers }

// `drops` is the game under way. The best score and the stars are from any game on this dune.
pub data Record is Json {
  drops: List<Cell> = [],
  best: u32 = 0,
  stars: List<Goal> = [],
  had_hint: Bool = false,
  // An older save has none, and nothing says that these score `best`. So read them by `best_game`.
  best_drops: List<Cell>? = none,
}

pub fn Record.star_count(self) -> Int { Goal.all.count(goal => @stars.has(goal)) }

// The drops that made the best score, up to the last one that scored. If those that were kept don't
// make it, the game under way may.
pub fn Record.best_game(self, puzzle: Puzzle) -> List<Cell>? {
  claim if result is some(drops) {
    score_of(puzzle, drops) == @best > 0 and ends_with_score(puzzle, drops)
  }

  if @best == 0 { return none }
  if @best_drops is some(kept) and score_of(puzzle, kept) == @best {
    return up_to_last_score(puzzle, kept)
  }

  if score_of(puzzle, @drops) == @best { up_to_last_score(puzzle, @drops) } else { none }
}

pub fn Record.update(edit self, puzzle: Puzzle, drops: [Cell], met: [Goal]) {
  claim @drops == drops and @had_hint == old @had_hint

  // Undo, Reset or a worse game never takes away a star or a best score.
  claim @best == max(old @best, max(score_of(puzzle, old @drops), score_of(puzzle, drops)))
  claim every goal: Goal {
    @stars.has(goal) == ((old @stars).has(goal) or met.has(goal))
  }

  // Only a higher score replaces a best game.
  claim if (old self).best_game(puzzle) is some(kept) and @best == old @best {
    @best_game(puzzle) == kept
  }

  // A game that beats all before it becomes the best game.
  claim if score_of(puzzle, drops) > max(old @best, score_of(puzzle, old @drops)) {
    @best_game(puzzle) is some(kept) and kept.is_prefix_of(drops)
  }

  // Once either game has scored the Best, there's a game to show for it.
  claim if @best > 0 and @best == max(score_of(puzzle, old @drops), score_of(puzzle, drops)) {
    @best_game(puzzle) is not none
  }

  // In an older save, the game that's about to be replaced may be the only copy of the best game.
  @keep_if_best(puzzle)
  @drops = drops
  @keep_if_best(puzzle)
  @stars = Goal.all.filter(goal => @stars.has(goal) or met.has(goal))
}

fn Record.keep_if_best(edit self, puzzle: Puzzle) {
  score = u32(score_of(puzzle, @drops))
  if score > @best {
    @best = score
    @best_drops = none
  }

  @best_drops = @best_game(puzzle)
}

// This isn't an `update`, which would raise a Best that the game under way already beats.
pub fn Record.finish(edit self, puzzle: Puzzle) {
  claim @drops == with_leftovers(puzzle, old @drops)
  claim score_of(puzzle, @drops) == score_of(puzzle, old @drops)
  claim @best == old @best and @stars == old @stars and @had_hint == old @had_hint
  claim @best_game(puzzle) == (old self).best_game(puzzle)

  proof leftovers_are_left_out(puzzle, @drops)
  @drops = with_leftovers(puzzle, @drops)
}

// Adds what `other` has won on the same dune. The game under way stays.
pub fn Record.merge(edit self, puzzle: Puzzle, other: Record) {
  claim @drops == old @drops and @best == max(old @best, other.best)
  claim @had_hint == (old @had_hint or other.had_hint)
  claim every goal: Goal {
    @stars.has(goal) == ((old @stars).has(goal) or other.stars.has(goal))
  }

  // The higher Best comes with its game. In a tie, the game that was here stays. It's kept
  // apart from the game under way, which the caller may replace.
  claim if @best == old @best and (old self).best_game(puzzle) is some(kept) {
    @best_game(puzzle) == kept and @best_drops == kept
  } else if @best == other.best and other.best_game(puzzle) is some(kept) {
    @best_game(puzzle) == kept and @best_drops == kept
  }

  @best_drops = if other.best > @best { none } else { @best_game(puzzle) }
  if @best_drops is none and other.best >= @best { @best_drops = other.best_game(puzzle) }
  @best = max(@best, other.best)
  @stars = Goal.all.filter(goal => @stars.has(goal) or other.stars.has(goal))
  @had_hint = @had_hint or other.had_hint
}

// Whether nothing has been played since `earlier` was reset. A hint isn't play.
pub fn Record.is_reset_of(self, earlier: Record) -> Bool {
  @drops.is_empty() and @best == earlier.best and @star_count() == earlier.star_count()
}

pub fn Record.is_hint_free(self) -> Bool { @star_count() == Goal.all.size }

pub fn Record.note_hint(edit self) {
  // A hint is free once all the stars are won, and a mark that's there stays.
  claim @had_hint == (old @had_hint or any goal: Goal { not @stars.has(goal) })
  claim @drops == old @drops and @best == old @best and @stars == old @stars
  claim @best_drops == old @best_drops

  if not @is_hint_free() { @had_hint = true }
}

pub data Progress is Json { records: Map<Text, Record> = Map() }

// A record that can't be read is left out, so that it doesn't take the others with it.
pub fn read_progress(text: Str) -> Progress? {
  json.try_decode<Progress>(text) else sound_records(try json.try_decode<RawProgress>(text))
}

data RawProgress is Json { records: Map<Text, json.RawJson> }

fn sound_records(raw: RawProgress) -> Progress {
  var progress = Progress {}
  for key, record in raw.records {
    progress.records[key] = read_record(record.text()) else continue
  }

  progress
}

// If only its best game can't be read, a record is a Best without drops, and the rest of it stays.
fn read_record(text: Str) -> Record? {
  if json.try_decode<Record>(text) is some(record) { return record }
  var fields = try json.try_decode<Map<Text, json.RawJson>>(text)
  _ = try fields.swap_remove("best_drops")
  json.try_decode<Record>(json.encode(fields))
}

fn key_of(day: Date, stage: Stage) -> Text { "{day} {stage.name}" }

pub fn Progress.record(self, day: Date, stage: Stage) -> Record {
  @records.get(key_of(day, stage)) else Record {}
}

pub fn Progress.change(edit self, day: Date, stage: Stage, make_change: fn(edit Record)) {
  // Every other record stays as it was.
  claim every key, record in old @records {
    key == key_of(day, stage) or @records.get(key) == record
  }

  make_change(edit @records.get_or_insert(key_of(day, stage), Record {}))
}

// Where to pick a day up again.
pub fn Progress.latest_stage(self, day: Date) -> Stage {
  Stage.all.last_where(stage => not @record(day, stage).drops.is_empty()) else :dawn
}
