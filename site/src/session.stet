// The dune that's open, and what the player is doing with it.
import locale
import ./acts { acts_of }
import ./day { Stage, first_day }
import ./deal { deal }
import ./game { Game }
import ./grid { Cell }
import ./playback

pub var day = locale.local_date(Clock.now()) else first_day
pub var stage = Stage.dawn
var drops = List<Cell>()

// The cell whose drop is being previewed. A finger can't hover, so it aims with a first tap.
pub data Aim { cell: Cell, is_tapped: Bool = false }
pub var aim: Aim? = none

pub live dealt = deal(@day, @stage)
pub live game = Game.replay(@dealt.puzzle, @drops)

pub live preview = if playback.act is none and @aim is some(aim) {
  @game.preview(aim.cell)
} else {
  none
}

// The panels keep pace with the playback, so that they don't give away how a drop ends.
pub live shown_dune = playback.act?.before else @game.dune
pub live shown_finds = @game.finds[..@game.finds.size - (playback.act?.words_to_come else 0)]

pub fn aim_at(cell: Cell) { @aim = Aim { cell } }

pub fn stop_aiming() { @aim = none }

// A letter is only ever dropped on the cell whose preview is showing. So a press elsewhere only
// aims, and one while a drop is playing out only skips to its end.
pub fn press(cell: Cell) {
  if playback.act is not none {
    playback.skip()
  } else if @aim is some(aim) and aim.cell == cell {
    drop(cell)
    if aim.is_tapped { stop_aiming() }
  } else {
    @aim = Aim { cell, is_tapped: true }
  }
}

fn drop(cell: Cell) {
  var played = copy @game
  outcome = played.drop(cell) else return
  @drops = played.drops
  playback.perform(acts_of(outcome))
}

pub fn undo() {
  playback.skip()
  _ = @drops.pop()
}

pub fn start_over() {
  playback.skip()
  @drops.clear()
}
