import crc { crc32 }
import ./day { buried_words, first_day }
import ./sketch { letters_of, rows_of }
import ./words { is_word }

expect buried_words.all(word => word.size == side and is_word(word, :original))
expect Set.of(buried_words).size == buried_words.size

fn check(day: Date, stage: Stage) {
  dealt = deal(day, stage)
  puzzle = dealt.puzzle
  tiles = puzzle.start.dealt + puzzle.hand
  expect Set.of(tiles.map(tile => tile.id)).size == tiles.size
  expect tiles.filter(tile => tile.is_gem).map(tile => tile.letter).sorted()
    == puzzle.buried.chars.list().sorted()
  expect puzzle.hand.size == 5 and dealt.trail.size == 5
  expect Game.replay(puzzle, dealt.trail[..stage.depth]).has_found_buried()
  expect not Game.replay(puzzle, dealt.trail[..stage.depth - 1]).has_found_buried()
  expect Game.replay(puzzle, dealt.trail).score() == dealt.par

  // The clue names the line that the trail uncovers the word in.
  booms = (last_turn(puzzle, dealt.trail[..stage.depth]) else never).booms
  expect booms.any(
    boom => boom.words.any(word => word.text == puzzle.buried and word.line == dealt.site)
  )
}

test "every dune of the first hundred days has its five gems, and a trail that uncovers them" {
  set_time_limit(120s)
  for offset in 0..100 {
    for stage in Stage.all { check(first_day.plus_days(offset) else never, stage) }
  }
}

test "so does a dune on any other day" (day: Date, stage: Stage) { check(day, stage) }

// The tiles that spell the buried word on the last of these drops. A plain one is in lower case.
fn buried_tiles(puzzle: Puzzle, drops: [Cell]) -> Text {
  var tiles = List<Tile>()
  for boom in (last_turn(puzzle, drops) else never).booms {
    word = boom.words.first_where(word => word.text == puzzle.buried) else continue
    for place in 0..side {
      tiles.push(boom.before.top(word.line.cell(place)) else never)
    }
  }

  tiles
    .map(tile => if tile.is_gem { "{tile.letter}" } else { "{tile.letter}".lower_ascii() })
    .join("")
}

test "the buried word earns its star and its bonus with a plain tile in place of a gem" {
  dealt = deal(Date { year: 2027, month: 1, day: 3 }, :dusk)
  expect buried_tiles(dealt.puzzle, [0]) == "StORM"

  // That's 60 for five letters, 20 for the topples and 100 for the bonus.
  finds = Game.replay(dealt.puzzle, [0]).finds
  expect finds.filter(find => find.is_buried).map(find => "{find.text} {find.points}")
    == ["STORM 180"]
  expect Goal.buried.is_met(finds, dealt.par)
}

test "the fox's own trail may use a plain tile, even after a gem has blown away" {
  dealt = deal(Date { year: 2027, month: 5, day: 29 }, :dusk)
  expect Game.replay(dealt.puzzle, dealt.trail[..2]).dune.scored.any(tile => tile.is_gem)
  expect buried_tiles(dealt.puzzle, dealt.trail[..3]) == "sTORM"
  expect Goal.buried.is_met(Game.replay(dealt.puzzle, dealt.trail[..3]).finds, dealt.par)
}

test "what's dealt doesn't change, since people's saved drops depend on it" {
  dealt = deal(Date { year: 2027, month: 3, day: 1 }, :dawn)
  expect rows_of(dealt.puzzle.start) == [
    "AAO GA CEL SO EDM",
    "TO TNT SRO YBB AYW",
    "TH ID OC RA OYU",
    "EET EIP EN SSO OS",
    "RR UO SIO WGL IS",
  ]
  expect letters_of(dealt.puzzle.hand) == "TKRAI"
  expect dealt.puzzle.order == [:west, :south, :east, :north]
  expect dealt.trail == [23, 12, 0, 23, 6] and dealt.par == 339
  expect dealt.site == Line { axis: :row, number: 3 }
}

// All that a save depends on: the deal, and how a game that leaves the fox's trail plays out.
fn portrait(day: Date, stage: Stage) -> Text {
  dealt = deal(day, stage)
  puzzle = dealt.puzzle
  gems = (puzzle.start.dealt + puzzle.hand).map(tile => if tile.is_gem { "*" } else { "-" })
  game = Game.replay(puzzle, [12, 6, 18, 4, 21])
  parts: List<Text> = [
    rows_of(puzzle.start).join("/"),
    letters_of(puzzle.hand),
    gems.join(""),
    puzzle.order.map(direction => Text(direction.name)).join(" "),
    puzzle.buried,
    dealt.trail.map(cell => "{cell}").join(" "),
    "{dealt.par} {dealt.site.axis.name} {dealt.site.number}",
    rows_of(game.dune).join("/"),
    game.finds.map(find => "{find.text} {find.points}").join(" "),
  ]
  parts.join("\n")
}

fn fingerprint(days: [Date]) -> Text {
  portraits = days.flat_map(day => Stage.all.map(stage => portrait(day, stage)))
  crc32(0, portraits.join("\n").bytes).hex(8)
}

fn month_fingerprint(year: Int, month: Int) -> Text {
  first = Date.parse("{year}-{month.zero_pad(2)}-01") else never
  days = List.filled_by(31, offset => first.plus_days(offset) else never)
  fingerprint(days.filter(day => day.month == first.month))
}

// If one of these fails, people's saved games would replay differently. Don't paste in the new
// fingerprint: make the change apply only to days that haven't come yet.
test "no dune of 2027 changes" {
  set_time_limit(180s)
  expect List.filled_by(12, at => month_fingerprint(2027, at + 1)) == [
    "0575bc79", "5de3dd51", "c4227d9c", "9ea6763e", "eb6ad4c0", "6413b854", "e9d49c58", "c3829d95",
    "f2474a43", "44ab24fd", "e0805264", "f5c9c9f7",
  ]
}

test "nor do those of later years, leap days included" {
  dates = ["2028-01-01", "2028-02-29", "2028-12-31", "2030-07-04", "2038-01-20", "2100-03-01"]
  expect dates.map(date => fingerprint([Date.parse(date) else never]))
    == ["60dea6ab", "080dbd81", "e8cdd162", "c851344d", "d05bd773", "53a01cb3"]
}
