// The dune that's open, and what the player is doing with it.
import locale
import ./acts { acts_of }
import ./playback
import ./day { Stage, first_day }
import ./deal { deal }
import ./game { Game }
import ./grid { Cell }

pub var day = locale.local_date(Clock.now()) else first_day
pub var stage = Stage.dawn
var drops = List<Cell>()

pub live dealt = deal(@day, @stage)
pub live game = Game.replay(@dealt.puzzle, @drops)

// The panels keep pace with the playback, so that they don't give away how a drop ends.
pub live shown_dune = playback.act?.before else @game.dune
pub live shown_finds = @game.finds[..@game.finds.size - (playback.act?.words_to_come else 0)]

// While a drop is playing out, a press only skips to its end, since the player hasn't yet seen the
// dune that they'd be dropping on.
pub fn drop(cell: Cell) {
  if playback.act is not none { return playback.skip() }
  var played = copy @game
  outcome = played.drop(cell) else return
  @drops = played.drops
  playback.perform(acts_of(outcome))
}

pub fn undo() {
  playback.skip()
  _ = @drops.pop()
}

pub fn start_over() {
  playback.skip()
  @drops.clear()
}
