// The dune that's open, and what the player is doing with it.
import locale
import ./day { Stage, first_day }
import ./deal { deal }
import ./game { Game }
import ./grid { Cell }

pub var day = locale.local_date(Clock.now()) else first_day
pub var stage = Stage.dawn
var drops = List<Cell>()

pub live dealt = deal(@day, @stage)
pub live game = Game.replay(@dealt.puzzle, @drops)

pub fn drop(cell: Cell) {
  if not @game.is_over() { @drops.push(cell) }
}

pub fn undo() { _ = @drops.pop() }

pub fn start_over() { @drops.clear() }
