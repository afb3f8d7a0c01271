// Sums up a day's play.
import time { Date }
import ./day { Stage, number_of }
import ./goals { Goal }
import ./link { Link }
import ./progress { Progress, Record }

// How many days in a row have earned a star, in the run that this one belongs to.
pub fn streak(progress: Progress, open: Date) -> Int {
  if not has_star(progress, open) { return 0 }
  var before = 0, after = 0
  while open.plus_days(-before - 1) is some(day) and has_star(progress, day) { before += 1 }
  while open.plus_days(after + 1) is some(day) and has_star(progress, day) { after += 1 }
  before + 1 + after
}

fn has_star(progress: Progress, day: Date) -> Bool {
  Stage.all.any(stage => progress.record(day, stage).star_count() > 0)
}

// Text to send to a friend. It gives away no moves.
pub fn share_text(progress: Progress, day: Date) -> Text {
  var text = "The Booming Dune No. {number_of(day)}"
  for stage in Stage.all {
    record = progress.record(day, stage)
    stars = "★".repeat(record.star_count()) + "☆".repeat(Goal.all.size - record.star_count())
    text.add("\n{stars} {stage.title} {record.best}")
    if record.had_hint { text.add(" (with hints)") }
  }

  text
}

// `link` holds the record's best game, and `address` is the page's.
pub fn challenge_text(record: Record, link: Link, address: Str) -> Text {
  mark = if record.had_hint { " (with hints)" } else { "" }
  dune = "The Booming Dune No. {number_of(link.day)}, {link.stage.title}"
  "Beat my {record.best}{mark} on {dune}: {address}?game={link.code()}"
}

test "a streak counts back across a month's end, and stops at a day with no star" {
  today = Date { year: 2027, month: 3, day: 1 }
  var progress = Progress {}
  for (days_ago, stage) in [(0, Stage.dusk), (1, Stage.dawn), (3, Stage.dawn)] {
    day = today.plus_days(-days_ago) else never
    progress.change(day, stage, record => record.stars = [:words])
  }

  progress.change(today.plus_days(-2) else never, :dawn, record => record.best = 10)
  expect streak(progress, today) == 2 and streak(Progress {}, today) == 0
}

test "every day of a run has the run's length for its streak, and a day between runs has none" (
  runs: [List<Stage>; 4],
) {
  var progress = Progress {}, expected = List<Int>()
  start = Date { year: 2027, month: 12, day: 28 }
  for run in runs {
    for stage in run {
      day = start.plus_days(expected.size) else never
      progress.change(day, stage, record => record.stars = [:par])
      expected.push(run.size)
    }

    expected.push(0)
  }

  for at, days in expected {
    expect streak(progress, start.plus_days(at) else never) == days
  }
}
