import json
import random
import test_tabs { BrowserTab, css, open_blank_tab, open_tab, role, wait }
import time { Date }
import ./day { Stage }
import ./deal { deal }
import ./game { Game }
import ./goals { Goal }
import ./grid { Cell, name_of }
import ./leftovers { with_leftovers }
import ./player {
  card, cell, challenge, drop_on, open_dune, play, resume, resume_in, save_of, score, stars_on_tabs,
  the_339,
}
import ./progress { Progress, Record }

with test_tabs

const not_saved = "Your changes couldn't be saved on this device."

test "a saved game that's damaged is started afresh, and one that's too long is cut short" {
  tab = resume(`"2027-03-01 dawn":{"drops":[99]}`)
  expect tab.texts(css(".hand .tile")).size == 5
  resume_in(tab, `"2027-03-01 dawn":{"drops":[23,12,0,23,6,1,1]}`)
  tab.click("Undo")
  expect tab.texts(css(".hand .tile")) == ["I"]
}

test "one damaged record doesn't take the other dunes' stars and games with it" {
  damaged = `"2027-02-28 dusk":{"drops":[99]},"2027-03-01 dawn":{"drops":[23],"best":186,"stars":["buried"]}`
  tab = resume(damaged)
  expect score(tab) == "186, Best 186" and stars_on_tabs(tab) == [1, 0, 0]

  // They outlast the next save too, and the text that couldn't all be read is set aside.
  open_dune(tab, "noon")
  tab.click(cell("C3"))
  tab.reload()
  open_dune(tab, "dawn")
  expect score(tab) == "186, Best 186" and stars_on_tabs(tab)[0] == 1
  expect tab.stored(:local, "progress.replaced") == save_of(damaged)
}

test "a save that's cut short opens a fresh dune with no warning, and its text is set aside" {
  cut_short = `{"records":{"2027-03-01 dawn":{"dro`
  tab = open_blank_tab()
  tab.store(:local, "progress", cut_short)
  tab.visit("/")
  expect score(tab) == "0" and tab.count(css(".hand .tile")) == 5
  expect not tab.is_visible(not_saved) and tab.count(css(".toast")) == 0
  play(tab, "D5")
  tab.reload()
  expect score(tab) == "186, Best 186" and tab.stored(:local, "progress.unread") == cut_short
}

test "the game goes on when nothing can be saved" {
  tab = open_tab("/")
  tab.set_storage_full(true)
  drop_on(tab, "C3")
  drop_on(tab, "A1")
  expect tab.texts(css(".hand .tile")) == ["R", "A", "I"]
}

// D5 is saved and C3 isn't. The warning has been dismissed, and storage is still full.
fn open_and_fail() -> BrowserTab {
  tab = open_tab("/")
  play(tab, "D5")
  tab.set_storage_full(true)
  play(tab, "C3")
  expect tab.is_visible(not_saved)
  tab.click("Dismiss")
  expect not tab.is_visible(not_saved)
  tab
}

test "once there's room, a move saves this tab's play, and keeps another's on another dune" {
  set_time_limit(120s)
  tab = open_and_fail()
  tab.set_storage_full(false)
  other = open_tab("/")
  open_dune(other, "noon")
  play(other, "C3")
  play(tab, "A1 D5 B2")
  open_dune(tab, "noon")
  expect score(tab) == "20, Best 20" and not tab.is_visible(not_saved)

  tab.reload()
  expect score(tab) == "20, Best 20"
  open_dune(tab, "dawn")
  expect card(tab).first() == "Dawn is over" and score(tab) == "339, Best 339"
  expect stars_on_tabs(tab)[0] == 3 and challenge(tab).ends_with("60-dawn-xmaxg")
}

test "where both played a dune, it keeps the higher Best, and the stars and hint mark of either" {
  set_time_limit(120s)
  tab = open_and_fail()
  tab.set_storage_full(false)
  other = open_tab("/")
  for button in ["Hint", "Reset"] { other.click(button) }
  play(other, "A5")
  expect score(other) == "60, Best 186"
  open_dune(tab, "dusk")
  play(tab, "A3 B4 B4")

  tab.reload()
  expect score(tab) == "307, Best 307"
  open_dune(tab, "dawn")
  expect score(tab) == "319, Best 319" and stars_on_tabs(tab)[0] == 2
  tab.click("Watch best")
  sent = challenge(tab)
  expect sent.starts_with("Beat my 319 (with hints)") and sent.ends_with("60-dawn-xm")
}

test "a drop that can't be saved brings the warning back" {
  set_time_limit(120s)
  tab = open_and_fail()
  play(tab, "A1")
  expect tab.is_visible(not_saved)
  tab.set_storage_full(false)
  tab.click("Dismiss")
  play(tab, "D5 B2")
  expect not tab.is_visible(not_saved)
  tab.reload()
  expect score(tab) == "339, Best 339"
}

test "the warning goes once a move has been saved, and the sound's setting shares it" {
  tab = open_and_fail()
  tab.click("Turn sound off")
  expect tab.texts(role(:alert)) == ["{not_saved} Dismiss"]
  play(tab, "A1")
  expect tab.count(role(:alert)) == 1
  tab.set_storage_full(false)
  tab.click("Turn sound on")
  expect tab.is_visible(not_saved)
  tab.click("Undo")
  expect not tab.is_visible(not_saved)
}

test "a late save keeps what another tab saved while this one was frozen" {
  tab = open_and_fail()
  tab.set_storage_full(false)
  theirs = `{"records":{"2027-03-01 dawn":{"best":400,"stars":["par"]}}}`
  tab.store(:local, "progress", theirs, is_heard: false)
  tab.click("Undo")
  tab.reload()
  expect score(tab) == "186, Best 400" and stars_on_tabs(tab) == [3, 0, 0]
}

// Makes room in storage, and then these drops in a new tab.
fn play_in_other_tab(tab: BrowserTab, names: Str) -> BrowserTab {
  tab.set_storage_full(false)
  other = open_tab("/")
  play(other, names)
  wait(10ms)
  other
}

test "an unsaved hint marks the dune, but doesn't make its game this tab's own" {
  tab = open_tab("/")
  play(tab, "D5")
  tab.set_storage_full(true)
  tab.click("Hint")
  expect tab.is_visible(not_saved)
  _ = play_in_other_tab(tab, "C3")
  expect score(tab) == "319, Best 319"
  open_dune(tab, "noon")
  play(tab, "C3")

  tab.reload()
  open_dune(tab, "dawn")
  expect score(tab) == "319, Best 319"
  tab.click("Watch best")
  expect challenge(tab).starts_with("Beat my 319 (with hints)")
}

test "in a tie, the best game is the one saved first, and the game under way the one saved last" {
  set_time_limit(120s)
  tab = open_tab("/")
  tab.set_storage_full(true)
  play(tab, the_339)
  other = play_in_other_tab(tab, "D5 C3 B1 D5 B2")
  expect score(other) == "339, Best 339"
  tab.click("Undo")

  tab.reload()
  wait(10ms)
  expect score(tab) == "329, Best 339" and score(other) == "329, Best 339"
  expect stored_records(tab)[0].drops.map(name_of) == ["D5", "C3", "A1", "D5"]
  tab.click("Watch best")
  expect challenge(tab).ends_with("?game=60-dawn-xmbxg")
}

// Neither the 319 nor its Reset has been saved.
fn open_and_reset_unsaved() -> BrowserTab {
  tab = open_tab("/")
  tab.set_storage_full(true)
  play(tab, "D5 C3")
  tab.click("Reset")
  tab
}

test "an unsaved Reset can still be undone after another tab's play on that dune" {
  tab = open_and_reset_unsaved()
  other = play_in_other_tab(tab, "A5")
  expect score(tab) == "0, Best 319"
  tab.click("Undo")
  wait(10ms)
  for each_tab in [tab, other] {
    expect score(each_tab) == "319, Best 319" and not each_tab.is_visible(not_saved)
  }
}

test "an unsaved Reset can't be undone once another tab has raised the Best" {
  tab = open_and_reset_unsaved()
  _ = play_in_other_tab(tab, "D5 C3 A1 D5")
  expect score(tab) == "0, Best 329" and tab.is_disabled("Undo")
}

// Below, three tabs play today's dunes while storage fills and empties. A plain model keeps the
// moves that each tab hasn't saved, and makes them on top of the save.
const today = Date { year: 2027, month: 3, day: 1 }

type Move = reach(List<Cell>) | mark

data Seat { tab: BrowserTab, stage: Stage = :dawn, unsaved: List<(Stage, Move)> = [] }

// What this tab should show of a dune, and what its next save should hold.
fn Seat.record(self, saved: [Record], stage: Stage) -> Record {
  dealt = deal(today, stage)
  var record = saved[Int(stage)]
  for (played_on, move) in @unsaved {
    if played_on != stage { continue }
    match move {
      :mark => record.had_hint = true
      :reach(drops) => {
        game = Game.replay(dealt.puzzle, drops)
        record.drops = drops
        if game.score() > record.best { record.best_drops = drops }
        record.best = max(record.best, u32(game.score()))
        record.stars =
          Goal.all.filter(goal => record.stars.has(goal) or goal.is_met(game.finds, dealt.par))
      }
    }
  }

  record
}

// Returns false if the move that was drawn can't be made.
fn Seat.make_move(edit self, saved: [Record], edit rng: random.Rng) -> Bool {
  (dealt, record) = (deal(today, @stage), @record(saved, @stage))
  var drops = copy record.drops
  match rng.below(10) {
    0..=5 if drops.size < 5 => {
      cell: Cell = if rng.below(3) > 0 { dealt.trail[drops.size] } else { rng.below(25) }
      play(@tab, name_of(cell))
      drops.push(cell)
    }
    6 if drops != dealt.trail => {
      @tab.press("h")
      if record.stars.size < 3 { @unsaved.push((@stage, :mark)) }
    }
    7 if 0 < drops.size < 5 => {
      @tab.press("f")
      drops = with_leftovers(dealt.puzzle, drops)
    }
    8 if drops.size > 0 => {
      @tab.press("u")
      _ = drops.pop()
    }
    0..=5 | 9 if drops.size > 0 => {
      @tab.press("r")
      drops.clear()
    }
    else => return false
  }

  if drops != record.drops { @unsaved.push((@stage, :reach(drops))) }
  true
}

fn Seat.check_screen(self, saved: [Record]) {
  record = @record(saved, @stage)
  game = Game.replay(deal(today, @stage).puzzle, record.drops)
  expect score(@tab) == "{game.score()}" + if record.best > 0 { ", Best {record.best}" } else { "" }
  expect @tab.count(css(".hand .tile")) == 5 - record.drops.size
  expect stars_on_tabs(@tab) == Stage.all.map(stage => @record(saved, stage).stars.size)
}

fn stored_records(tab: BrowserTab) -> List<Record> {
  decoded = json.decode<Progress>(tab.stored(:local, "progress") else "\{}")
  Stage.all.map(stage => decoded.record(today, stage))
}

test "whenever storage is full, each move is saved or warned of, and no tab undoes what another won" {
  set_time_limit(400s)
  var rng = random.new(each(1, 2, 3)), saved = List.filled(3, Record {})
  var seats = List.filled_by(3, _ => Seat { tab: open_tab("/") })
  var is_full = true, late_saves = 0
  for turn in 0..100 {
    if rng.below(7) == 0 { is_full = not is_full }
    edit seat = seats[rng.below(3)]
    seat.tab.set_storage_full(is_full)
    if seat.tab.is_visible(not_saved) and rng.below(2) == 0 { seat.tab.click("Dismiss") }
    was_behind = not seat.unsaved.is_empty()
    if rng.below(5) == 0 {
      seat.stage = Stage.all[rng.below(3)]
      open_dune(seat.tab, seat.stage.name)
    } else if seat.make_move(saved, edit rng) {
      if seat.tab.is_visible(not_saved) {
        expect is_full
      } else {
        saved = Stage.all.map(stage => seat.record(saved, stage))
        seat.unsaved.clear()
        if was_behind { late_saves += 1 }
      }
    }

    wait(10ms)
    expect (turn, stored_records(seat.tab)) == (turn, saved)
    for each_seat in seats { each_seat.check_screen(saved) }
  }

  // The walk got far enough to matter.
  expect late_saves >= 5
}
