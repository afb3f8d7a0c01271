// The player's moves, when each is allowed, and what each puts an end to.
import time { Date }
import ./acts { acts_of }
import ./aiming
import ./calendar
import ./day { Stage, first_day }
import ./game { Game }
import ./grid { Cell }
import ./hinting
import ./playback
import ./reset_offer
import ./saved
import ./session
import ./shown
import ./watching

// These last from one move to the next, and aren't saved.
type Lingering = aim | hint | reset_offer | replay

table Move       | ends: List<Lingering> {
  drop           | [:hint, :reset_offer]
  undo           | [:reset_offer]
  reset          | []
  hint           | []
  finish         | [:hint]
  play_from_here | [:hint, :reset_offer, :replay]
  leave_dune     | [:aim, :hint, :reset_offer, :replay]
}

// Every move also skips to the end of a drop that's playing out.
fn begin(move: Move) {
  playback.skip()
  for lingering in move.ends {
    match lingering {
      :aim => aiming.stop()
      :hint => hinting.stop()
      :reset_offer => reset_offer.end()
      :replay => watching.stop_watching()
    }
  }
}

// A letter is only ever dropped on the cell whose preview is showing. So a press elsewhere only
// aims, and one in a replay, or while a drop is playing out, only skips to a drop's end.
pub fn press_stack(cell: Cell) {
  if playback.act is not none or watching.is_on {
    playback.skip()
  } else if aiming.aim is some(aim) and aim.cell == cell {
    drop(cell)
    if aim.is_tapped { aiming.stop() }
  } else {
    aiming.tap(cell)
  }
}

fn drop(cell: Cell) {
  var played = copy session.game
  outcome = played.drop(cell) else return
  begin(:drop)
  shown.note_progress_before_drop()
  session.save_game(played)
  playback.perform(acts_of(outcome), :own_game)
}

// Each of these has a button and a key.
pub type Control = undo | reset | hint | finish

pub fn is_enabled(control: Control) -> Bool {
  has_drops = not session.game.drops.is_empty()
  not watching.is_on and match control {
    :undo => has_drops or reset_offer.drops is not none
    :reset => has_drops
    :hint => hinting.is_available
    :finish => has_drops and not session.game.is_over()
  }
}

// A key comes here even while its button is disabled. Then U and R save the game as it is, and H
// only skips to a drop's end.
pub fn use(control: Control) {
  if watching.is_on { return }
  match control {
    :undo => undo()
    :reset => reset()
    :hint => ask_for_hint()
    :finish => if is_enabled(:finish) { finish() }
  }
}

fn undo() {
  drops = reset_offer.drops else session.game.drops[..max(session.game.drops.size - 1, 0)]
  begin(:undo)
  go_back_to(drops)
}

fn reset() {
  begin(:reset)
  reset_offer.make(session.day, session.stage, session.record)
  go_back_to([])
}

fn ask_for_hint() {
  begin(:hint)
  hinting.ask()
}

fn finish() {
  begin(:finish)
  puzzle = session.dealt.puzzle
  session.change_record(it => it.finish(puzzle))
}

pub fn play_from_here() {
  drops = watching.replay?.drops_so_far() else return
  begin(:play_from_here)
  go_back_to(drops)
}

fn go_back_to(drops: [Cell]) { session.save_game(Game.replay(session.dealt.puzzle, drops)) }

// This is always another dune, since a press on the open one's tab isn't passed on.
pub fn open_stage(stage: Stage) {
  begin(:leave_dune)
  session.open(session.day, stage)
}

// Any day can be played, from the first to today.
pub fn open_day(day: Date) {
  if not (first_day <= day <= calendar.today) { return }
  begin(:leave_dune)
  session.open(day, saved.progress.latest_stage(day))
}
