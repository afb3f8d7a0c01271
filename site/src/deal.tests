import ./day { buried_words, first_day }
import ./sketch { letters_of, rows_of }
import ./words { is_word }

expect buried_words.all(word => word.size == side and is_word(word))
expect Set.of(buried_words).size == buried_words.size

fn check(day: Date, stage: Stage) {
  dealt = deal(day, stage)
  puzzle = dealt.puzzle
  tiles = puzzle.start.dealt + puzzle.hand
  expect Set.of(tiles.map(tile => tile.id)).size == tiles.size
  expect tiles.filter(tile => tile.is_gem).map(tile => tile.letter).sorted()
    == puzzle.buried.chars.list().sorted()
  expect puzzle.hand.size == 5 and dealt.trail.size == 5
  expect Game.replay(puzzle, dealt.trail[..stage.depth]).has_found_buried()
  expect not Game.replay(puzzle, dealt.trail[..stage.depth - 1]).has_found_buried()
  expect Game.replay(puzzle, dealt.trail).score() == dealt.par
}

test "every dune of the first hundred days has its five gems, and a trail that uncovers them" {
  set_time_limit(120s)
  for offset in 0..100 {
    for stage in Stage.all { check(first_day.plus_days(offset) else never, stage) }
  }
}

test "so does a dune on any other day" (day: Date, stage: Stage) { check(day, stage) }

test "what's dealt doesn't change, since people's saved drops depend on it" {
  dealt = deal(Date { year: 2027, month: 3, day: 1 }, :dawn)
  expect rows_of(dealt.puzzle.start) == [
    "AAO GA CEL SO EDM",
    "TO TNT SRO YBB AYW",
    "TH ID OC RA OYU",
    "EET EIP EN SSO OS",
    "RR UO SIO WGL IS",
  ]
  expect letters_of(dealt.puzzle.hand) == "TKRAI"
  expect dealt.puzzle.order == [:west, :south, :east, :north]
  expect dealt.trail == [23, 12, 0, 23, 6] and dealt.par == 339
  expect dealt.site == Line { axis: :row, number: 3 }
}
