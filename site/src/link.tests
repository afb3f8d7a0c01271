const march_1 = Date { year: 2027, month: 3, day: 1 }

expect read_link("60-dawn-xmaxg", march_1)
  == Link { day: march_1, stage: :dawn, drops: [23, 12, 0, 23, 6] }

expect read_link("1-dusk-aefy", march_1)
  == Link { day: first_day, stage: :dusk, drops: [0, 4, 5, 24] }

test "anything but a day's number, a dune and one to five cells holds no game" {
  code = each(
    "0-dawn-a",
    "60-night-a",
    "60-dawn-",
    "60-dawn-xmaxgg",
    "60-dawn-z",
    "60-dawn-XM",
    "",
    "60",
    "60-dawn",
    "-dawn-a",
    "-1-dawn-a",
    "+60-dawn-a",
    "060-dawn-a",
    "6.0-dawn-a",
    " 60-dawn-a",
    "60-Dawn-a",
    "60-dawn-a-a",
    "60-dawn-a ",
    "60-dawn-é",
    "60-dawn-`",
    "61-dawn-z",
  )
  expect read_link(code, march_1) fails Refusal.no_game
}

test "a day after today hasn't come, however far off it is" {
  number = each("61", "3000000", "9223372036854775807", "9".repeat(100_000))
  expect read_link("{number}-dawn-a", march_1) fails Refusal.too_early
}

test "a link reads back the same from its own day on, and not before" (
  days: [Date; 2],
  stage: Stage,
  cells: [Cell; 5],
) {
  (day, today) = (max(days[0], first_day), days[1])
  link = Link { day, stage, drops: cells[..each(1..=5)] }
  expect read_link(link.code(), day) == link
  if today >= day {
    expect read_link(link.code(), today) == link
  } else {
    expect read_link(link.code(), today) fails Refusal.too_early
  }
}
