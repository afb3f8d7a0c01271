// Breaks a drop's outcome into acts, to be played one after another. The game itself has already
// moved on, so skipping them changes nothing.
import ./dune { Dune, Tile }
import ./game { Outcome }
import ./grid { Cell }
import ./reading { Word, words_on }
import ./scoring { Find }

pub type Event =
  | fall(cell: Cell, tile: Tile)
  | wave(cells: List<Cell>, number: Int)
  | boom(words: List<Word>, finds: List<Find>)

pub data Act {
  event: Event,
  before: Dune,
  after: Dune,
  // How many stacks have toppled, counting this act's.
  topples: Int,
  // How many of the game's latest words are still to blow away, counting this act's.
  words_to_come: Int,
}

spec fn leads(from: Dune, acts: [Act], to: Dune) -> Bool {
  not acts.is_empty()
    and acts[0].before == from
    and every at in 1..acts.size { acts[at].before == acts[at - 1].after }
    and acts[acts.size - 1].after == to
}

pub fn acts_of(outcome: Outcome) -> List<Act> {
  // What's played out leads from the dune before the drop to the one after it, with no jumps.
  claim leads(outcome.turn.before, result, outcome.turn.after)
  claim result.size == 1 + outcome.turn.waves.size + outcome.turn.booms.size

  // No word is seen to boom while a stack is full.
  claim every act in result {
    if act.event is :boom(words, _) {
      act.before.is_settled() and words == words_on(act.before, outcome.turn.list)
    }
  }

  turn = outcome.turn
  var topples = 0, words_to_come = outcome.finds.size
  fall = Event.fall(turn.cell, turn.tile)
  var acts: List<Act> = [
    Act { event: fall, before: turn.before, after: turn.landed(), topples, words_to_come },
  ]
  for number, wave in turn.waves {
    invariant acts.size == 1 + number
    invariant leads(
      turn.before,
      acts,
      if number == 0 { turn.landed() } else { turn.waves[number - 1].after },
    )

    topples += wave.cells.size
    event = Event.wave(wave.cells, number)
    acts.push(Act { event, before: wave.before, after: wave.after, topples, words_to_come })
  }

  for index, boom in turn.booms {
    invariant acts.size == 1 + turn.waves.size + index
    invariant leads(
      turn.before,
      acts,
      if index == 0 { turn.settled() } else { turn.booms[index - 1].after },
    )

    event = Event.boom(boom.words, outcome.finds.filter(find => find.round == index + 1))
    acts.push(Act { event, before: boom.before, after: boom.after, topples, words_to_come })
    words_to_come -= boom.words.size
  }

  acts
}

// An avalanche starts slowly enough to follow, and then gathers speed.
pub fn Act.milliseconds(self) -> F64 {
  match @event {
    :fall(_, _) => 260.0
    :wave(_, number) => max(620.0 - 70.0 * F64(number), 280.0)
    :boom(_, _) => 1500.0
  }
}
