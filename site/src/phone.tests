// What a phone has in view. A tap scrolls to its cell if it has to, and these would notice that.
import test_tabs { BoundingBox, BrowserTab, css, open_blank_tab }
import time { Date }
import ./day { Stage }
import ./deal { deal }
import ./game { Game, score_of }
import ./grid { Cell, name_of }
import ./link { Link }
import ./player { cell, march_1, open_dune, resume_in }
import ./scoring { Find }

with test_tabs

data Screen { width: Int, height: Int }

const upright = Screen { width: 390, height: 664 }
const sideways = Screen { width: 844, height: 390 }
const tiny = Screen { width: 320, height: 568 }

fn open_phone(screen: Screen, records: Str = "", address: Str = "/") -> BrowserTab {
  tab = open_blank_tab()
  tab.add_touch_screen()
  tab.resize(screen.width, screen.height)
  resume_in(tab, records, address)
  tab
}

fn Screen.shows(self, box: BoundingBox) -> Bool {
  0.0 <= box.x <= F64(@width) - box.width and 0.0 <= box.y <= F64(@height) - box.height
}

// Names each of these parts that's off the screen, or that lies over another.
fn out_of_view(tab: BrowserTab, screen: Screen, parts: [Text]) -> List<Text> {
  var faults = List<Text>(), earlier = List<BoundingBox>()
  for part in parts {
    for box in tab.bounding_boxes(css(part)) {
      if not screen.shows(box) or earlier.any(other => other.overlaps(box)) { faults.push(part) }
      earlier.push(box)
    }
  }

  faults
}

const needed_for_a_drop: List<Text> = [
  ".cells",
  ".hand .next",
  ".mirage :is(.summary, li)",
  ".again",
  ".controls button",
]

test "one tap shows the dune, the letter, the preview and Undo together, and a second drops" {
  screen = each(upright, sideways)
  tab = open_phone(screen)
  place = tab.bounding_box(cell("D5"))
  tab.tap(cell("D5"))
  expect tab.texts(css(".hand .next, .mirage :is(.summary, li, .again)")) == [
    "T",
    "8 topples, 7 off the edge, 186 points",
    "RUINS 168",
    "ATE 18",
    "Tap it again to drop.",
  ]
  expect out_of_view(tab, screen, needed_for_a_drop) == []
  expect tab.bounding_box(cell("D5")) == place

  // The third tap skips to the drop's end.
  for _ in 0..2 { tab.tap(cell("D5")) }
  expect tab.texts(css(".score strong")) == ["186"]
}

test "on the smallest phone, the welcome line leaves the stacks clear" {
  tab = open_phone(tiny)
  expect not tab.bounding_box(css(".welcome")).overlaps(tab.bounding_box(css(".cells")))
}

test "on the smallest phone, the result card leaves the mirage clear" {
  tab = open_phone(
    tiny,
    records: `"2027-03-01 dawn":{"drops":[5,10,11,13,24],"stars":["par"]},"2027-02-28 dusk":{"stars":["par"]}`,
  )
  expect not tab.bounding_box(css(".result-card")).overlaps(tab.bounding_box(css(".mirage")))
}

// The mirage lists just these words, though a list of more than six may end in a count.
fn check_words(tab: BrowserTab, finds: [Find]) {
  listed = tab.texts(css(".mirage li b"))
  rest = finds.size - listed.size
  expect listed == finds[..listed.size].map(find => copy find.text)
  expect tab.texts(css(".mirage li"))[listed.size..].join("")
    == if rest > 0 { "and {rest} more" } else { "" }
  expect rest == 0 or (finds.size > 6 and listed.size >= 5)
}

// Previews each stack of the row before each drop. A hint is up, since that takes room too.
fn play_by_touch(screen: Screen, has_friend: Bool, days_ago: Int, stage: Stage, drops: [Cell]) {
  day = march_1.plus_days(-days_ago) else never
  link = Link { day, stage, drops }
  tab = open_phone(screen, address: if has_friend { "/?game={link.code()}" } else { "/" })
  if not has_friend {
    for _ in 0..days_ago { tab.tap("Previous day") }
    open_dune(tab, stage.name)
  }

  expect tab.count(css(".scoreboard .friend")) == if has_friend { 1 } else { 0 }
  var game = Game(deal(day, stage).puzzle)
  place = tab.bounding_box(css(".cells"))
  for chosen in drops {
    tab.tap("Hint")
    for step in 1..=5 {
      aimed = chosen / 5 * 5 + (chosen + step) % 5
      tab.tap(cell(name_of(aimed)))
      expect out_of_view(tab, screen, needed_for_a_drop + [".hint", ".scoreboard"]) == []
      expect tab.bounding_box(css(".cells")) == place
      check_words(tab, (game.preview(aimed) else never).finds)
    }

    for _ in 0..2 { tab.tap(cell(name_of(chosen))) }
    _ = game.drop(chosen)
    expect tab.texts(css(".score strong")) == ["{game.score()}"]
  }
}

test "all through a game by touch, what's needed stays in view and the dune stays put" {
  set_time_limit(900s)
  screen = each(upright, sideways)
  has_friend = each(false, true)

  // The third drops here boom twelve words, and six wide ones.
  play_by_touch(screen, has_friend, 16, :noon, [16, 19, 5, 12, 0])
  play_by_touch(screen, has_friend, 4, :noon, [11, 12, 11, 24, 3])

  // This one keeps its gems, and so its longest clue.
  play_by_touch(screen, has_friend, 0, :dawn, [5, 10, 11, 13, 24])
}

const needed_for_a_replay: List<Text> = [
  ".cells",
  ".score > *",
  ".mirage :is(.summary, li)",
  ":is(.replay, .friend) :is(b, p, button)",
]

test "a replay shows its dune, score, preview and buttons together, and the dune stays put" {
  set_time_limit(240s)
  screen = each(upright, sideways)

  // The third drop booms twelve words.
  day = Date { year: 2027, month: 2, day: 13 }
  best = score_of(deal(day, :noon).puzzle, [16, 19, 5])
  tab = open_phone(
    screen,
    records: "\"{day} noon\":\{\"drops\":[16,19,5],\"best\":{best}}",
    address: each("/", "/?game=44-noon-qtf"),
  )
  while not tab.is_visible("No. 44 · Feb 13, 2027") { tab.tap("Previous day") }
  place = tab.bounding_box(css(".cells"))
  tab.tap("Watch best")
  for _ in 0..3 {
    expect tab.count(css(".mirage .summary")) == 1 and tab.count(css(".again")) == 0
    expect out_of_view(tab, screen, needed_for_a_replay) == []
    expect tab.bounding_box(css(".cells")) == place
    tab.tap("Next drop")
    tab.tap(cell("C3"))
  }

  expect tab.texts(css(".score strong")) == ["{best}"]
}

test "a friend's score is in view along with a drop's preview, and so is their replay" {
  set_time_limit(120s)
  screen = each(upright, sideways)
  tab = open_phone(screen, address: "/?game=60-dawn-usila")
  tab.tap(cell("D5"))
  expect tab.texts(css(".friend > *, .hand .next, .mirage :is(.summary, b, .again)")) == [
    "Your friend scored 676",
    "Watch (counts as a hint)",
    "T",
    "8 topples, 7 off the edge, 186 points",
    "RUINS",
    "ATE",
    "Tap it again to drop.",
  ]
  expect out_of_view(tab, screen, needed_for_a_drop + [".friend > *", ".scoreboard li"]) == []

  tab.tap("Watch (counts as a hint)")
  for _ in 0..2 { tab.tap("Next drop") }
  tab.tap(cell("C3"))
  expect tab.texts(css(".score strong, .replay :is(b, p, button)"))
    == ["91", "Your friend's game", "Drop 2 of 5", "Back", "Next drop", "Close"]
  expect tab.has_text(css(".summary"), " 515 points") and tab.count(css(".mirage li b")) == 6
  expect out_of_view(tab, screen, needed_for_a_replay) == [] and tab.count(css(".again")) == 0
}

test "Finish is in view with a friend's score and a preview, and costs the dune no room" {
  (screen, width) = each((upright, 234.0), (sideways, 297.0))
  tab = open_phone(screen, address: "/?game=60-dawn-usila")
  for name in ["D5", "D5", "D5", "C3"] { tab.tap(cell(name)) }
  expect tab.texts(css(".friend p, .controls button, .summary")) == [
    "Your friend scored 676",
    "Undo",
    "Reset",
    "Hint",
    "Finish",
    "9 topples, 13 off the edge, 133 points",
  ]
  expect out_of_view(tab, screen, needed_for_a_drop + [".friend > *", ".scoreboard li"]) == []
  expect tab.bounding_box(css(".cells")).width >= width
  tab.tap("Finish")
  expect tab.texts(css(".result-card strong")) == ["186 points"]
  expect out_of_view(tab, screen, [".result-card :is(strong, button)", ".controls button"]) == []
}

test "a replay says whose it is" {
  set_time_limit(120s)
  screen = each(upright, sideways, tiny)
  tab = open_phone(screen, address: "/?game=60-dawn-usila")
  for name in ["D5", "D5", "D5", "C3"] { tab.tap(cell(name)) }
  place = tab.bounding_box(css(".cells"))
  for (button, whose, count) in [
    ("Watch best", "Your best game", "Drop 0 of 1"),
    ("Watch (counts as a hint)", "Your friend's game", "Drop 0 of 5"),
  ] {
    tab.tap(button)
    expect tab.texts(css(".replay :is(b, p)")) == [whose, count]
    expect not tab.overflows_horizontally(css("html, .panel, .replay, .replay button"))
    if screen != tiny {
      expect out_of_view(tab, screen, needed_for_a_replay) == []
      expect tab.bounding_box(css(".cells")) == place
    }
  }
}

test "a double tap on Hint or on Finish presses no other button, though a hint moves them" {
  set_time_limit(120s)
  tab = open_phone(each(upright, sideways, tiny), records: `"2027-03-01 dawn":{"drops":[23]}`)
  tab.double_click("Hint")
  expect tab.is_visible("A fox's tracks lead to C3.") and tab.count(css(".hand .tile")) == 4
  expect not tab.overflows_horizontally(css("html, .controls, .controls button"))
  tab.double_click("Finish")
  expect tab.texts(css(".result-card strong")) == ["186 points"]
}

test "the longest clue doesn't push the dune down" {
  tab = open_phone(upright, records: `"2027-02-25 dusk":{"drops":[1,3]}`)
  for _ in 0..4 { tab.tap("Previous day") }
  place = tab.bounding_box(css(".cells"))
  for _ in 0..3 { tab.tap(cell("E5")) }
  expect tab.texts(css(".clue")) == ["Reset, and your first 3 drops can do it, in column C."]
  expect tab.bounding_box(css(".cells")) == place
}

test "the welcome line and the wordiest result card keep clear of their neighbors, at any size" {
  set_time_limit(240s)
  stage = each("dawn", "dusk")
  overlay = each(".welcome", ".result-card")

  // A friend and a best game each add to the card.
  (address, best) = each(
    ("/", ""),
    (
      "/?game=60-{stage}-usila",
      if stage == "dawn" {
        `"best":186,"best_drops":[23],`
      } else {
        `"best":347,"best_drops":[10,16,16,3,17],`
      },
    ),
  )
  drops = if overlay == ".result-card" { "5,10,11,13,24" } else { "" }
  tab = open_phone(
    tiny,
    records: "\"2027-03-01 {stage}\":\{{best}\"drops\":[{drops}],\"stars\":[\"par\"]},"
      + `"2027-02-28 dusk":{"stars":["par"]}`,
    address: address,
  )
  expect tab.is_visible("Challenge a friend") == (overlay == ".result-card" and best != "")
  sizes = [
    (320, 568), (360, 640), (390, 664), (390, 800), (568, 320), (667, 375), (844, 390), (768, 1024),
    (900, 500), (1280, 720),
  ]
  for (width, height) in sizes {
    tab.resize(width, height)
    box = tab.bounding_box(css(overlay))
    neighbors = tab.bounding_boxes(css("header, .beside > *, .cells:has(~ .welcome)"))
    expect neighbors.filter(neighbor => neighbor.overlaps(box)) == []
    expect 0.0 <= box.x <= F64(width) - box.width
    expect not tab.overflows_horizontally(css("html, .panel, .welcome"))
  }
}
