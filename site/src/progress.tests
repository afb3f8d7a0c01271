import json
import ./day { first_day }
import ./deal { deal }
import ./game { Game }

test "each dune has its own record, on days whose numbers look alike" {
  dates = ["2027-01-11", "2027-11-01", "2027-01-01", "2027-11-11", "2028-01-11", "2127-01-11"]
  dunes = dates.flat_map(date => Stage.all.map(stage => (Date.parse(date) else never, stage)))
  var progress = Progress {}
  for number, (day, stage) in dunes {
    expect progress.record(day, stage) == Record {}
    progress.change(day, stage, record => record = Record { drops: [number], best: u32(number) })
  }

  for number, (day, stage) in dunes {
    expect progress.record(day, stage) == Record { drops: [number], best: u32(number) }
  }
}

test "a save from the first release still reads the same" {
  saved = `{"records":{"2027-01-01 noon":{"drops":[0,24],"best":70,"stars":["buried","words","par"],"had_hint":true}}}`
  progress = read_progress(saved) else never
  expect progress.record(first_day, :noon)
    == Record { drops: [0, 24], best: 70, stars: [:buried, :words, :par], had_hint: true }
  expect progress.latest_stage(first_day) == :noon and json.encode(progress) == saved
}

// What a hand, or another version of the page, might leave in a record's place.
table Damage     | text: Str {
  far_cell       | `{"drops":[3,25]}`
  negative_best  | `{"best":-1}`
  huge_best      | `{"best":1e400}`
  unknown_goal   | `{"best":70,"stars":["words","echo"]}`
  wrong_type     | `{"had_hint":"yes"}`
  repeated_field | `{"best":1,"best":"2"}`
  nothing        | `null`
  not_a_record   | `[[1],"a"]`
}

test "every sound record is read back, whatever has become of the others" (
  engames: List<(Record, Damage?)>,
) {
  var members = List<Text>(), sound = Progress {}
  for at, (record, damage) in engames {
    key = key_of(first_day.plus_days(at / 3) else never, Stage.all[at % 3])
    members.push("{json.quote(key)}:{damage?.text else json.encode(record)}")
    if damage is none { sound.records[key] = record }
  }

  saved = "\{\"records\":\{{members.join(",")}}}"
  expect (read_progress(saved) else Progress {}) == sound
}

test "a best game that can't be read doesn't take its record with it" {
  damage = each("[23,99]", `"xm"`, "7")
  saved = `{"records":{"2027-01-01 noon":{"drops":[3],"best":70,"best_drops":?,"stars":["par"]}}}`
  expect (read_progress(saved.replace("?", damage)) else never).record(first_day, :noon)
    == Record { drops: [3], best: 70, stars: [:par] }
}

// The slot sets aside a text that can't be read at all.
expect read_progress(`{"records":{"2027-01-01 noon":{"dro`) is none
expect read_progress(`{"records":7}`) is none and read_progress("") is none

fn dawn() -> Puzzle { deal(Date { year: 2027, month: 3, day: 1 }, :dawn).puzzle }

// Starts afresh, and saves after each drop, as the page does.
fn Record.play_afresh(edit self, puzzle: Puzzle, drops: [Cell]) {
  for count in 0..=drops.size { @update(puzzle, drops[..count], []) }
}

test "the best game ends at its last score, and only a higher score replaces it" {
  puzzle = dawn()
  var record = Record {}
  record.play_afresh(puzzle, [5])
  expect record.best_game(puzzle) is none
  record.play_afresh(puzzle, [23, 12, 24, 24, 20])
  expect record.best == 319 and record.best_game(puzzle) == [23, 12]
  for drops in [[23, 12, 0, 23, 6], [23, 12, 1, 23, 6], [5, 5, 0, 1, 2]] {
    record.play_afresh(puzzle, drops.map(cell => Cell(cell)))
    expect record.best == 339 and record.best_game(puzzle) == [23, 12, 0, 23, 6]
  }
}

test "a Best without drops that score it stays, until a game equals it" {
  puzzle = dawn()
  var record = Record { drops: [23, 12], best: 339, best_drops: each(none, [23], []) }
  expect record.best_game(puzzle) is none
  record.play_afresh(puzzle, [23, 12, 1, 23])
  expect record.best == 339 and record.best_game(puzzle) is none
  record.play_afresh(puzzle, [23, 12, 1, 23, 6])
  expect record.best == 339 and record.best_game(puzzle) == [23, 12, 1, 23, 6]
}

test "the game that's under way in an older save is kept, if it equals or beats the Best" {
  puzzle = dawn()
  best: u32 = each(319, 186)
  var record = Record { drops: [23, 12, 24], best }
  expect record.best_game(puzzle) == if best == 319 { [23, 12] } else { none }
  record.update(puzzle, [], [])
  expect record.best == 319 and record.best_game(puzzle) == [23, 12]
}

test "after any games, the best game is the earliest to reach the top score, and stops there" (
  games: [[Cell; 5]; 4],
  old_best: u8,
) {
  puzzle = dawn()
  var record = Record { best: old_best }, seen = List<Game>()
  for drops in games {
    for count in 0..=5 {
      record.update(puzzle, drops[..count], [])
      seen.push(Game.replay(puzzle, drops[..count]))
      top = max(Int(old_best), seen.map(game => game.score()).max() else never)
      expect record.best == top
      expect record.best_game(puzzle) == seen.first_where(game => 0 < game.score() == top)?.drops
    }
  }
}

test "finishing adds drops, and leaves the rest of any record as it was" (
  record: Record,
  drops: [Cell; 2],
  is_best: Bool,
) {
  puzzle = dawn()
  score = u32(score_of(puzzle, drops))
  before = Record { ..record, drops, best: if is_best { score } else { record.best } }
  var after = copy before
  after.finish(puzzle)
  expect after.drops.size == 5 and after.drops[..2] == drops
  expect after.best == before.best and after.best_game(puzzle) == before.best_game(puzzle)
  expect after.stars == before.stars and after.had_hint == before.had_hint
}

test "a merge keeps the higher Best with its game, and in a tie the game that was there" {
  puzzle = dawn()
  (first, second): (List<Cell>, List<Cell>) = ([23, 12, 0, 23, 6], [23, 12, 1, 23, 6])
  other = Record { best: 339, best_drops: second }

  // The last three are from before there were best games, or have one that's damaged.
  for (record, kept) in [
    (Record { drops: [23], best: 186, best_drops: [23] }, second),
    (Record { best: 339, best_drops: first }, first),
    (Record { drops: first, best: 339 }, first),
    (Record { best: 339 }, second),
    (Record { best: 339, best_drops: [23] }, second),
  ] {
    var merged = copy record
    merged.merge(puzzle, other)
    expect merged == Record { drops: record.drops, best: 339, best_drops: kept }
  }
}
