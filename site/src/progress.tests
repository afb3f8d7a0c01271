import json
import ./day { first_day }

test "each dune has its own record, on days whose numbers look alike" {
  dates = ["2027-01-11", "2027-11-01", "2027-01-01", "2027-11-11", "2028-01-11", "2127-01-11"]
  dunes = dates.flat_map(date => Stage.all.map(stage => (Date.parse(date) else never, stage)))
  var progress = Progress {}
  for number, (day, stage) in dunes {
    expect progress.record(day, stage) == Record {}
    progress.change(day, stage, record => record.update([number], u32(number), []))
  }

  for number, (day, stage) in dunes {
    expect progress.record(day, stage) == Record { drops: [number], best: u32(number) }
  }
}

test "a save from the first release still reads the same" {
  saved = `{"records":{"2027-01-01 noon":{"drops":[0,24],"best":70,"stars":["buried","words","par"],"had_hint":true}}}`
  progress = json.decode<Progress>(saved)
  expect progress.record(first_day, :noon)
    == Record { drops: [0, 24], best: 70, stars: [:buried, :words, :par], had_hint: true }
  expect progress.latest_stage(first_day) == :noon and json.encode(progress) == saved
}
