// All that one drop sets off: first the avalanche, to its end, and then the booms.
import ./dune { Dune, Tile }
import ./energy { energy }
import ./grid { Cell, Order, cell_count }
import ./reading { Word, words_on }

// The stacks that were full at the same moment. They topple in reading order.
pub data Wave { before: Dune, cells: List<Cell>, after: Dune }

// The words that were showing at the same moment.
pub type Boom {
  pub readonly before: Dune,
  pub readonly words: List<Word>,
  pub readonly after: Dune,
}
  // Words are judged only after the avalanche ends.
  claim @before.is_settled() and @words == words_on(@before)

pub data Turn {
  before: Dune,
  cell: Cell,
  tile: Tile,
  waves: List<Wave>,
  booms: List<Boom>,
  after: Dune,
}

pub fn Turn.topples(self) -> Int { @waves.sum(wave => wave.cells.size) }

// The dune with the tile on it, before anything has toppled.
pub fn Turn.landed(self) -> Dune {
  var landed = @before
  landed.add(@cell, @tile)
  landed
}

// The dune when the avalanche has ended, before anything booms.
pub fn Turn.settled(self) -> Dune { @booms.first()?.before else @after }

// The words that the settled dune shows, which leaves out any echoes.
pub fn Turn.first_words(self) -> List<Word> { @booms.first()?.words else [] }

pub fn play(before: Dune, cell: Cell, tile: Tile, order: Order) -> Turn {
  claim terminates
  claim result.before == before and result.cell == cell and result.tile == tile
  claim result.after.is_settled() and words_on(result.after).is_empty()
  claim result.after.dealt == before.dealt + [tile]
  claim if result.booms.is_empty() { result.after.scored == before.scored }

  var after = before
  after.add(cell, tile)
  waves = avalanche(edit after, order)
  booms = boom_until_quiet(edit after)
  Turn { before, cell, tile, waves, booms, after }
}

fn avalanche(edit dune: Dune, order: Order) -> List<Wave> {
  claim terminates
  claim dune.is_settled() and dune.dealt == old dune.dealt and dune.scored == old dune.scored

  var waves = List<Wave>()
  while not dune.is_settled() {
    decreases energy(dune.stacks)

    waves.push(topple_full_stacks(edit dune, order))
  }

  waves
}

fn topple_full_stacks(edit dune: Dune, order: Order) -> Wave {
  claim dune.dealt == old dune.dealt and dune.scored == old dune.scored
  claim if not (old dune).is_settled() { energy(dune.stacks) < energy(old dune.stacks) }

  before = copy dune
  var cells = List<Cell>()
  for cell in 0..cell_count {
    invariant every later in cell..cell_count {
      dune.stacks[later].size >= before.stacks[later].size
    }

    invariant energy(dune.stacks) <= energy(before.stacks)
    invariant every done in 0..cell {
      if before.is_full(done) { energy(dune.stacks) < energy(before.stacks) }
    }

    if before.is_full(cell) {
      dune.topple(cell, order)
      cells.push(cell)
    }
  }

  Wave { before, cells, after: dune }
}

// Blowing a line away uncovers new letters, so one boom can set off another.
fn boom_until_quiet(edit dune: Dune) -> List<Boom> {
  proved require dune.is_settled()
  claim terminates
  claim dune.is_settled() and words_on(dune).is_empty() and dune.dealt == old dune.dealt
  claim if result.is_empty() { dune == old dune }

  var booms = List<Boom>()
  loop {
    decreases dune.tile_count()

    words = words_on(dune)
    if words.is_empty() { return booms }
    before = copy dune
    blow_away(edit dune, words)
    booms.push(Boom { before, words, after: dune })
  }
}

// Every stack in a line that booms loses its top letter, and only one even where two lines cross.
// The words' letters are scored, and the others go over the edge.
fn blow_away(edit dune: Dune, words: [Word]) {
  proved require dune.is_settled() and words == words_on(dune) and not words.is_empty()
  claim every cell in 0..cell_count {
    spec stack = old dune.stacks[cell]
    is_blown = words.any(word => word.line.has(cell)) and not stack.is_empty()
    dune.stacks[cell] == if is_blown { stack[..stack.size - 1] } else { stack }
  }

  claim dune.scored
    == old dune.scored
      + range_list(0, cell_count).flat_map(cell => scored_at(old dune, words, cell))
  claim dune.dealt == old dune.dealt
  claim dune.tile_count() < old dune.tile_count()

  // The first word's first letter is sure to go.
  spec first = words[0].line.cell(words[0].from)
  prove words[0].line.has(first) and dune.top(first) is not none
  for cell in 0..cell_count {
    invariant dune.tile_count() <= old dune.tile_count() - if cell > first { 1 } else { 0 }

    if words.any(word => word.line.has(cell)) and dune.top(cell) is not none {
      dune.blow_off(cell, words.any(word => word.covers(cell)))
    }
  }
}

spec fn scored_at(dune: Dune, words: [Word], cell: Int) -> [Tile] {
  if 0 <= cell < cell_count
      and words.any(word => word.covers(cell))
      and dune.top(cell) is some(top) {
    [top]
  } else {
    []
  }
}
