// The dune that's open, and what the player is doing with it.
import time { Date }
import ./acts { acts_of }
import ./calendar
import ./day { Stage, first_day }
import ./deal { deal }
import ./game { Game, score_of }
import ./goals { goals_met }
import ./grid { Cell }
import ./hints { hint_for }
import ./invitation
import ./playback
import ./progress { Progress, Record }
import ./replay { Replay }
import ./saved

pub fn follow_other_tab() {
  // What's being played out here may no longer lead to the saved game.
  if @replay is none { playback.skip() }
  if @before_reset is some(earlier)
      and not saved.progress.record(@day, @stage).is_reset_of(earlier) {
    @before_reset = none
  }
}

pub var day = invitation.link?.day else calendar.today
pub var stage = invitation.link?.stage else saved.progress.latest_stage(@day)

// The cell whose drop is being previewed. A finger can't hover, so it aims with a first tap.
pub data Aim { cell: Cell, is_tapped: Bool = false }
pub var aim: Aim? = none

// While a replay is open, `game` is the replay's, and the player's own waits in the save.
pub var replay: Replay? = none

pub live dealt = deal(@day, @stage)

pub live game =
  Game.replay(@dealt.puzzle, @replay?.drops_so_far() else saved.progress.record(@day, @stage).drops)

// A friend's game shows on its own dune alone.
live friends_drops = if invitation.link is some(link)
    and link.day == @day
    and link.stage == @stage {
  link.drops
} else {
  none
}

pub live friends_score = if @friends_drops is some(drops) {
  score_of(@dealt.puzzle, drops)
} else {
  none
}

live previewed_cell = if @replay is some(replay) { replay.next_cell() } else { @aim?.cell }

pub live preview = if playback.act is none and @previewed_cell is some(cell) {
  @game.preview(cell)
} else {
  none
}

// A hint stays up through any Undo that it asks for, until the next drop.
var is_hinting = false

pub live hint = if @is_hinting and @replay is none {
  hint_for(@dealt.trail, @game.drops)
} else {
  none
}

// The open dune's record as it was before a Reset, for as long as Undo can bring its drops back.
var before_reset: Record? = none
pub live can_undo = @before_reset is not none or not @game.drops.is_empty()

pub live can_finish = @replay is none and not @game.drops.is_empty() and not @game.is_over()

// The panels keep pace with the playback, so that they don't give away how a drop ends.
var progress_before_drop = Progress {}
live is_own_drop_playing = playback.act is not none and @replay is none
pub live shown_progress = if @is_own_drop_playing { @progress_before_drop } else { saved.progress }
pub live shown_record = @shown_progress.record(@day, @stage)
pub live shown_best_game = @shown_record.best_game(@dealt.puzzle)
pub live shown_dune = playback.act?.before else @game.dune
pub live shown_drop_count = @game.drops.size - if playback.act is none { 0 } else { 1 }
pub live shown_finds = @game.finds[..@game.finds.size - (playback.act?.words_to_come else 0)]

pub fn aim_at(cell: Cell) { @aim = Aim { cell } }

pub fn stop_aiming() { @aim = none }

// A letter is only ever dropped on the cell whose preview is showing. So a press elsewhere only
// aims, and one while a drop is playing out only skips to its end.
pub fn press(cell: Cell) {
  if playback.act is not none or @replay is not none {
    playback.skip()
  } else if @aim is some(aim) and aim.cell == cell {
    drop(cell)
    if aim.is_tapped { stop_aiming() }
  } else {
    @aim = Aim { cell, is_tapped: true }
  }
}

fn drop(cell: Cell) {
  var played = copy @game
  outcome = played.drop(cell) else return
  @is_hinting = false
  @before_reset = none
  @progress_before_drop = saved.progress
  save(played)
  playback.perform(acts_of(outcome))
}

pub fn undo() {
  if @replay is not none { return }
  if @before_reset.take() is some(earlier) {
    go_back_to(earlier.drops)
  } else {
    go_back_to(@game.drops[..max(@game.drops.size - 1, 0)])
  }
}

pub fn start_over() {
  if @replay is not none { return }
  if not @game.drops.is_empty() { @before_reset = saved.progress.record(@day, @stage) }
  go_back_to([])
}

fn go_back_to(drops: [Cell]) {
  playback.skip()
  save(Game.replay(@dealt.puzzle, drops))
}

fn save(played: Game) {
  met = goals_met(played.finds, @dealt.par)
  saved.change(@day, @stage, played.puzzle, it => it.update(played.puzzle, played.drops, met))
}

pub fn finish() {
  if not @can_finish { return }
  playback.skip()
  @is_hinting = false
  puzzle = @dealt.puzzle
  saved.change(@day, @stage, puzzle, it => it.finish(puzzle))
}

pub fn ask_for_hint() {
  if @replay is not none { return }
  playback.skip()
  if hint_for(@dealt.trail, @game.drops) is none { return }
  @is_hinting = true
  note_hint()
}

fn note_hint() {
  saved.change(@day, @stage, @dealt.puzzle, it => it.note_hint())
}

pub fn watch_best() {
  claim never uses Storage.set

  // A drop that's still playing out may have made a better game than the one that's shown.
  drops = saved.progress.record(@day, @stage).best_game(@dealt.puzzle) else return
  watch(Replay(drops, true))
}

pub fn watch_friend() {
  claim never uses Storage.set except [note_hint]

  watch(Replay(@friends_drops else return, false))
  note_hint()
}

fn watch(chosen: Replay) {
  playback.skip()
  stop_aiming()
  @replay = chosen
}

pub fn step_on() {
  claim never uses Storage.set

  outcome = @game.preview(@replay?.next_cell() else return) else return
  if edit @replay is some(replay) { replay.step_on() }
  playback.perform(acts_of(outcome))
}

pub fn step_back() {
  claim never uses Storage.set

  playback.skip()
  if edit @replay is some(replay) { replay.step_back() }
}

pub fn stop_watching() {
  claim never uses Storage.set

  playback.skip()
  @replay = none
}

pub fn play_from_here() {
  watched = @replay.take() else return
  @is_hinting = false
  @before_reset = none
  go_back_to(watched.drops_so_far())
}

pub fn open_stage(chosen: Stage) {
  playback.skip()
  stop_aiming()
  @is_hinting = false
  if chosen != @stage { leave_dune() }
  @stage = chosen
}

// Any day can be played, from the first to today.
pub fn open_day(chosen: Date) {
  if not (first_day <= chosen <= calendar.today) { return }
  leave_dune()
  @day = chosen
  open_stage(saved.progress.latest_stage(chosen))
}

fn leave_dune() {
  @before_reset = none
  @replay = none
}
