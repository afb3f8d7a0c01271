// Two tabs wander over two days' dunes. After each step, the save and both screens are compared
// with a plain record of what was played.
import json
import random
import test_tabs { BrowserTab, css, open_tab, wait }
import time { Date }
import ./day { Stage }
import ./deal { deal }
import ./game { Game }
import ./goals { Goal }
import ./grid { Cell, name_of }
import ./leftovers { with_leftovers }
import ./player { next_drop, open_dune, play, score }
import ./progress { Progress, Record }

with test_tabs

const today = Date { year: 2027, month: 3, day: 1 }
const yesterday = Date { year: 2027, month: 2, day: 28 }

type Step = follow | stray | undo | reset | hint | finish | change_stage | change_day | reload

// Drops come most often, so that some games get to their end.
const steps: List<Step> = List.filled(9, Step.follow) + Step.all + [Step.reset, :change_stage]

// Then Reset and Undo come more often, so that all kinds of steps fall between them.
const restless_steps: List<Step> = Step.all + [Step.stray, :stray, :reset, :reset, :undo, :undo]

// `offer` has the drops that Undo would bring back after a Reset.
data Seat {
  tab: BrowserTab,
  day: Date = today,
  stage: Stage = :dawn,
  offer: List<Cell> = [],
  has_link: Bool = false,
  show: Show? = none,
}

// A replay that's open.
data Show { is_mine: Bool, to_come: List<Cell>, made: List<Cell> = [] }

type Viewing = watch_best | watch_friend | next | back | close | play_from_here

const viewings: List<Viewing> = Viewing.all + [Viewing.next, :next, :next, :play_from_here]

// This is a game on today's Dawn.
const link = "/?game=60-dawn-usila"
const friends_drops: List<Cell> = [20, 18, 8, 11, 0]

type Diary {
  records: Map<(Date, Stage), Record> = Map(),
  resets_undone: Int = 0,
  games_taken_up: Int = 0,
  games_cut_short: Int = 0,
}

fn Diary.record(self, day: Date, stage: Stage) -> Record {
  @records.get((day, stage)) else Record {}
}

fn Diary.furthest_stage(self, day: Date) -> Stage {
  for stage in [Stage.dusk, :noon] {
    if @record(day, stage).drops.size > 0 { return stage }
  }

  :dawn
}

fn Diary.drop(edit self, seat: Seat, onto: Cell) {
  edit record = @records.get_or_insert((seat.day, seat.stage), Record {})
  if record.drops.size == 5 { return }

  play(seat.tab, name_of(onto))
  record.drops.push(onto)
  dealt = deal(seat.day, seat.stage)
  game = Game.replay(dealt.puzzle, record.drops)
  if game.score() > record.best { record.best_drops = record.drops }
  record.best = max(record.best, u32(game.score()))
  record.stars =
    Goal.all.filter(goal => record.stars.has(goal) or goal.is_met(game.finds, dealt.par))
}

fn Diary.take_step(edit self, edit seat: Seat, step: Step, edit rng: random.Rng) {
  trail = deal(seat.day, seat.stage).trail
  drops = copy @record(seat.day, seat.stage).drops
  dune = (seat.day, seat.stage)
  match step {
    :follow | :stray if seat.show is not none => play(seat.tab, name_of(rng.below(25)))
    :undo | :reset | :hint | :finish if seat.show is not none => seat.tab.press(step.name[..1])
    :follow => @drop(seat, trail[min(drops.size, 4)])
    :stray => @drop(seat, rng.below(25))
    :undo => {
      seat.tab.press("u")
      if not seat.offer.is_empty() { @resets_undone += 1 }
      edit record = @records.get_or_insert((seat.day, seat.stage), Record {})
      if record.drops.pop() is none { record.drops = seat.offer }
    }
    :reset => {
      seat.tab.press("r")
      if not drops.is_empty() { seat.offer = drops }
      @records.get_or_insert((seat.day, seat.stage), Record {}).drops.clear()
    }
    :hint => {
      seat.tab.press("h")
      if drops != trail and @record(seat.day, seat.stage).stars.size < 3 {
        @records.get_or_insert((seat.day, seat.stage), Record {}).had_hint = true
      }
    }
    :finish => {
      seat.tab.press("f")
      if 0 < drops.size < 5 {
        @records.get_or_insert(dune, Record {}).drops =
          with_leftovers(deal(seat.day, seat.stage).puzzle, drops)
        @games_cut_short += 1
      }
    }
    :change_stage => {
      seat.stage = Stage.all[rng.below(3)]
      open_dune(seat.tab, seat.stage.name)
    }
    :change_day => {
      seat.tab.click(if seat.day == today { "Previous day" } else { "Today" })
      seat.day = if seat.day == today { yesterday } else { today }
      seat.stage = @furthest_stage(seat.day)
    }
    :reload => {
      seat.tab.reload()
      seat.day = today
      seat.stage = if seat.has_link { :dawn } else { @furthest_stage(today) }
    }
  }

  if step == :reload or (seat.day, seat.stage) != dune {
    seat.offer.clear()
    seat.show = none
  }
}

fn Seat.has_friend(self) -> Bool { @has_link and @day == today and @stage == :dawn }

// Does nothing if the button isn't on offer.
fn Diary.take_viewing(edit self, edit seat: Seat, viewing: Viewing) {
  edit record = @records.get_or_insert((seat.day, seat.stage), Record {})
  var show = copy seat.show
  match viewing {
    :watch_best => {
      show = Show { is_mine: true, to_come: record.best_drops else return }
      seat.tab.click("Watch best")
    }
    :watch_friend => {
      if not seat.has_friend() { return }
      show = Show { is_mine: false, to_come: friends_drops }
      seat.tab.click(if record.stars.size == 3 { "Watch" } else { "Watch (counts as a hint)" })
      if record.stars.size < 3 { record.had_hint = true }
    }
    :next => if edit show is some(open) and not open.to_come.is_empty() {
      open.made.push(open.to_come.remove(0))
      next_drop(seat.tab)
    }
    :back => if edit show is some(open) and open.made.pop() is some(last) {
      open.to_come.insert(0, last)
      seat.tab.click("Back")
    }
    :close => {
      show = none
      seat.tab.press("escape")
    }
    :play_from_here => if seat.show is some(open) and open.is_mine and not open.made.is_empty() {
      record.drops = open.made
      show = none
      seat.tab.click("Play from here")
      @games_taken_up += 1
    }
  }

  seat.show = show
}

fn Diary.check_screen(self, seat: Seat) {
  record = @record(seat.day, seat.stage)
  game = Game.replay(deal(seat.day, seat.stage).puzzle, seat.show?.made else record.drops)
  best = if record.best > 0 { ", Best {record.best}" } else { "" }
  expect score(seat.tab) == "{game.score()}{best}"
  expect seat.tab.count(css(".scoreboard .earned")) == record.stars.size
  expect seat.tab.count(css(".hand .tile")) == 5 - game.drops.size
  expect seat.tab.is_disabled("Undo")
    == (seat.show is not none or (record.drops.is_empty() and seat.offer.is_empty()))
  expect seat.tab.is_enabled("Finish") == (seat.show is none and 0 < record.drops.size < 5)
  expect seat.tab.is_visible("Watch best") == (record.best > 0)
  expect seat.tab.is_visible("Your friend scored 676") == seat.has_friend()
  expect seat.tab.texts(css(".replay p")).first()
    == seat.show.map(show => "Drop {show.made.size} of {show.made.size + show.to_come.size}")
  expect seat.tab.texts(css(".finds b")) == game.finds.map(find => copy find.text)
  counts = [game.dune.tile_count(), game.dune.scored.size, game.dune.lost.size]
  expect seat.tab.texts(css(".ledger dd")) == counts.map(count => "{count}")
}

fn Diary.check_save(self, tab: BrowserTab) {
  saved = json.decode<Progress>(tab.stored(:local, "progress") else "\{}")
  for day in [yesterday, today] {
    for stage in Stage.all { expect saved.record(day, stage) == @record(day, stage) }
  }
}

fn Diary.check(self, edit seats: [Seat]) {
  for edit seat in seats {
    if not @record(seat.day, seat.stage).drops.is_empty() { seat.offer.clear() }
  }

  wait(10ms)
  @check_save(seats[0].tab)
  for seat in seats { @check_screen(seat) }
}

test "two tabs keep each dune's drops, best score and stars, whatever is done in either" {
  set_time_limit(400s)
  var rng = random.new(1), diary = Diary {}
  var seats = [Seat { tab: open_tab("/") }, Seat { tab: open_tab("/") }]
  for count in 0..230 {
    choices = if count < 150 { steps } else { restless_steps }
    diary.take_step(edit seats[rng.below(2)], choices[rng.below(choices.size)], edit rng)
    diary.check(edit seats)
  }

  // The walk got far enough to matter.
  expect diary.records.count((_, record) => record.stars.size == 3) >= 2
  expect diary.records.any((dune, record) => dune.0 == yesterday and record.best > 0)
  expect diary.resets_undone >= 3 and diary.games_cut_short >= 3
}

test "so they do with a friend's link, and with replays opened between any two steps" {
  set_time_limit(400s)
  var rng = random.new(2), diary = Diary {}
  var seats = [Seat { tab: open_tab("/") }, Seat { tab: open_tab(link), has_link: true }]
  for _ in 0..300 {
    edit seat = seats[rng.below(2)]
    if seat.show is none and rng.below(4) == 0 {
      diary.take_viewing(edit seat, if rng.below(4) == 0 { :watch_friend } else { :watch_best })
    } else if seat.show is not none and rng.below(3) > 0 {
      diary.take_viewing(edit seat, viewings[rng.below(viewings.size)])
    } else {
      diary.take_step(edit seat, steps[rng.below(steps.size)], edit rng)
    }

    diary.check(edit seats)
  }

  expect diary.games_taken_up >= 2 and diary.games_cut_short >= 3
}
