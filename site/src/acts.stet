// Breaks a drop's outcome into acts, to be played one after another. The game itself has already
// moved on, so skipping them changes nothing.
import ./dune { Dune, Tile }
import ./game { Outcome }
import ./grid { Cell }
import ./reading { Word }
import ./scoring { Find }

pub type Event =
  | fall(cell: Cell, tile: Tile)
  | wave(cells: List<Cell>, number: Int)
  | boom(words: List<Word>, finds: List<Find>)

pub data Act {
  event: Event,
  before: Dune,
  after: Dune,
  // How many stacks have toppled, counting this act's.
  topples: Int,
  // How many of the game's latest words are still to blow away, counting this act's.
  words_to_come: Int,
}

pub fn acts_of(outcome: Outcome) -> List<Act> {
  turn = outcome.turn
  var topples = 0, words_to_come = outcome.finds.size
  fall = Event.fall(turn.cell, turn.tile)
  var acts: List<Act> = [
    Act { event: fall, before: turn.before, after: turn.landed(), topples, words_to_come },
  ]
  for number, wave in turn.waves {
    topples += wave.cells.size
    event = Event.wave(wave.cells, number)
    acts.push(Act { event, before: wave.before, after: wave.after, topples, words_to_come })
  }

  for index, boom in turn.booms {
    event = Event.boom(boom.words, outcome.finds.filter(find => find.round == index + 1))
    acts.push(Act { event, before: boom.before, after: boom.after, topples, words_to_come })
    words_to_come -= boom.words.size
  }

  acts
}

// An avalanche starts slowly enough to follow, and then gathers speed.
pub fn Act.milliseconds(self) -> F64 {
  match @event {
    :fall(_, _) => 260.0
    :wave(_, number) => max(620.0 - 70.0 * F64(number), 280.0)
    :boom(_, _) => 1500.0
  }
}
