import json
import ./day { first_day }

test "each dune has its own record, on days whose numbers look alike" {
  dates = ["2027-01-11", "2027-11-01", "2027-01-01", "2027-11-11", "2028-01-11", "2127-01-11"]
  dunes = dates.flat_map(date => Stage.all.map(stage => (Date.parse(date) else never, stage)))
  var progress = Progress {}
  for number, (day, stage) in dunes {
    expect progress.record(day, stage) == Record {}
    progress.change(day, stage, record => record.update([number], u32(number), []))
  }

  for number, (day, stage) in dunes {
    expect progress.record(day, stage) == Record { drops: [number], best: u32(number) }
  }
}

test "a save from the first release still reads the same" {
  saved = `{"records":{"2027-01-01 noon":{"drops":[0,24],"best":70,"stars":["buried","words","par"],"had_hint":true}}}`
  progress = read_progress(saved) else never
  expect progress.record(first_day, :noon)
    == Record { drops: [0, 24], best: 70, stars: [:buried, :words, :par], had_hint: true }
  expect progress.latest_stage(first_day) == :noon and json.encode(progress) == saved
}

// What a hand, or another version of the page, might leave in a record's place.
table Damage     | text: Str {
  far_cell       | `{"drops":[3,25]}`
  negative_best  | `{"best":-1}`
  huge_best      | `{"best":1e400}`
  unknown_goal   | `{"best":70,"stars":["words","echo"]}`
  wrong_type     | `{"had_hint":"yes"}`
  repeated_field | `{"best":1,"best":"2"}`
  nothing        | `null`
  not_a_record   | `[[1],"a"]`
}

test "every sound record is read back, whatever has become of the others" (
  entries: List<(Record, Damage?)>,
) {
  var members = List<Text>(), sound = Progress {}
  for at, (record, damage) in entries {
    key = key_of(first_day.plus_days(at / 3) else never, Stage.all[at % 3])
    members.push("{json.quote(key)}:{damage?.text else json.encode(record)}")
    if damage is none { sound.records[key] = record }
  }

  saved = "\{\"records\":\{{members.join(",")}}}"
  expect (read_progress(saved) else Progress {}) == sound
}

// The slot sets aside a text that can't be read at all.
expect read_progress(`{"records":{"2027-01-01 noon":{"dro`) is none
expect read_progress(`{"records":7}`) is none and read_progress("") is none
