// All that one drop sets off: first the avalanche, to its end, and then the booms.
import ./dune { Dune, Stacks, Tile, is_landing, is_topple }
import ./energy { energy }
import ./grid { Cell, Order, cell_count }
import ./reading { Word, words_on }
import ./words { WordList }

// The stacks that were full at the same moment. They topple in reading order.
pub data Wave { before: Dune, cells: List<Cell>, after: Dune }

// Just the full stacks topple, each once and in the marked order, and nothing is scored.
spec fn Wave.follows(self, order: Order) -> Bool {
  not @cells.is_empty()
    and every cell in 0..cell_count { @cells.has(cell) == (@before.stacks[cell].size >= 4) }
    and every at in 1..@cells.size { @cells[at - 1] < @cells[at] }
    and topple_one_by_one(@before.stacks, @cells, order, @after.stacks)
    and @after.scored == @before.scored
    and @after.dealt == @before.dealt
}

spec fn topple_one_by_one(before: Stacks, cells: [Cell], order: Order, after: Stacks) -> Bool {
  last = cells.last() else return after == before
  any between: Stacks {
    topple_one_by_one(before, cells[..cells.size - 1], order, between)
      and is_topple(between, last, order, after)
  }
}

// Each wave begins where the last one ended, and none is left out.
spec fn waves_lead(from: Dune, waves: [Wave], to: Dune) -> Bool {
  every at in 0..waves.size {
    waves[at].before == if at == 0 { from } else { waves[at - 1].after }
  } and to == if waves.is_empty() { from } else { waves[waves.size - 1].after }
}

// The words that were showing at the same moment.
pub type Boom {
  pub readonly before: Dune,
  pub readonly list: WordList,
  pub readonly words: List<Word>,
  pub readonly after: Dune,
}
  // Words are judged only after the avalanche ends.
  claim @before.is_settled() and @words == words_on(@before, @list) and not @words.is_empty()
  claim is_blown_away(@before, @words, @after)

// Every stack in a line that booms loses its top letter, and only one even where two lines cross.
// The words' letters are scored, and the others go over the edge.
spec fn is_blown_away(before: Dune, words: [Word], after: Dune) -> Bool {
  after.scored == before.scored + tiles_in(before, words)
    and after.dealt == before.dealt
    and every cell in 0..cell_count { after.stacks[cell] == left_at(before, words, cell) }
}

spec fn left_at(dune: Dune, words: [Word], cell: Cell) -> [Tile] {
  stack = dune.stacks[cell]
  is_blown = words.any(word => word.line.has(cell)) and not stack.is_empty()
  if is_blown { stack[..stack.size - 1] } else { stack }
}

// The tiles that spell these words, each once.
spec fn tiles_in(dune: Dune, words: [Word]) -> [Tile] {
  range_list(0, cell_count).flat_map(cell => scored_at(dune, words, cell))
}

spec fn scored_at(dune: Dune, words: [Word], cell: Int) -> [Tile] {
  if 0 <= cell < cell_count
      and words.any(word => word.covers(cell))
      and dune.top(cell) is some(top) {
    [top]
  } else {
    []
  }
}

pub spec fn tiles_scored_by(booms: [Boom]) -> [Tile] {
  booms.flat_map(boom => tiles_in(boom.before, boom.words))
}

// Each tile that a boom scores is a letter of one of its words.
pub proof fn scored_tile_is_in_a_word(boom: Boom, tile: Tile) {
  require tiles_scored_by([boom]).has(tile)
  claim any word in boom.words { word.text.chars.list().has(tile.letter) }

  prove any cell in 0..cell_count { scored_at(boom.before, boom.words, cell).has(tile) }
  prove every word in boom.words {
    every place in word.from..word.to {
      word.text.chars.list()[place - word.from] == boom.before.top(word.line.cell(place))?.letter
    }
  }
}

// Each echo begins where the last boom ended, and none is left out.
spec fn booms_lead(from: Dune, booms: [Boom], to: Dune) -> Bool {
  every at in 0..booms.size {
    booms[at].before == if at == 0 { from } else { booms[at - 1].after }
  } and to == if booms.is_empty() { from } else { booms[booms.size - 1].after }
}

pub type Turn {
  pub readonly before: Dune,
  pub readonly cell: Cell,
  pub readonly tile: Tile,
  pub readonly order: Order,
  pub readonly list: WordList,
  pub readonly waves: List<Wave>,
  pub readonly booms: List<Boom>,
  pub readonly after: Dune,
}
  // The tile lands, and then the waves lead from there to the dune that's judged.
  claim is_landing(@before, @cell, @tile, first_dune(@waves, judged_dune(@booms, @after)))
  claim waves_lead(
    first_dune(@waves, judged_dune(@booms, @after)),
    @waves,
    judged_dune(@booms, @after),
  )
  claim every wave in @waves { wave.follows(@order) }
  // The booms lead on from there, until nothing is left to topple or to boom.
  claim booms_lead(judged_dune(@booms, @after), @booms, @after)
  claim every boom in @booms { boom.list == @list }
  claim @after.is_settled() and words_on(@after, @list).is_empty()
  // The letters that a drop scores are just those of its booms' words.
  claim @after.scored == @before.scored + tiles_scored_by(@booms)
  claim @after.dealt == @before.dealt + [@tile]

spec fn first_dune(waves: [Wave], judged: Dune) -> Dune {
  if waves.is_empty() { judged } else { waves[0].before }
}

spec fn judged_dune(booms: [Boom], after: Dune) -> Dune {
  if booms.is_empty() { after } else { booms[0].before }
}

pub fn Turn.topples(self) -> Int { @waves.sum(wave => wave.cells.size) }

// The dune with the tile on it, before anything has toppled.
pub fn Turn.landed(self) -> Dune {
  claim result == first_dune(@waves, judged_dune(@booms, @after))

  var landed = @before
  landed.add(@cell, @tile)
  landed
}

// The dune when the avalanche has ended, before anything booms.
pub fn Turn.settled(self) -> Dune {
  claim waves_lead(@landed(), @waves, result) and result.is_settled()

  @booms.first()?.before else @after
}

// The words that the settled dune shows, which leaves out any echoes.
pub fn Turn.first_words(self) -> List<Word> {
  claim result == words_on(@settled(), @list)

  @booms.first()?.words else []
}

pub fn play(before: Dune, cell: Cell, tile: Tile, order: Order, list: WordList) -> Turn {
  claim terminates
  claim result.before == before and result.cell == cell and result.tile == tile
  claim result.order == order and result.list == list

  var after = before
  after.add(cell, tile)
  waves = avalanche(edit after, order)
  booms = boom_until_quiet(edit after, list)
  Turn { before, cell, tile, order, list, waves, booms, after }
}

fn avalanche(edit dune: Dune, order: Order) -> List<Wave> {
  claim terminates
  claim dune.is_settled() and dune.dealt == old dune.dealt and dune.scored == old dune.scored
  claim every wave in result { wave.follows(order) }
  claim waves_lead(old dune, result, dune)

  var waves = List<Wave>()
  while not dune.is_settled() {
    decreases energy(dune.stacks)

    waves.push(topple_full_stacks(edit dune, order))
  }

  waves
}

fn topple_full_stacks(edit dune: Dune, order: Order) -> Wave {
  proved require not dune.is_settled()
  claim result.before == old dune and result.after == dune and result.follows(order)
  claim energy(dune.stacks) < energy(old dune.stacks)

  before = copy dune
  var cells = List<Cell>()
  for cell in 0..cell_count {
    invariant topple_one_by_one(before.stacks, cells, order, dune.stacks)
    invariant every later in cell..cell_count {
      dune.stacks[later].size >= before.stacks[later].size
    }

    invariant energy(dune.stacks) <= energy(before.stacks)
    invariant every done in 0..cell {
      if before.is_full(done) { energy(dune.stacks) < energy(before.stacks) }
    }

    if before.is_full(cell) {
      dune.topple(cell, order)
      cells.push(cell)
    }
  }

  Wave { before, cells, after: dune }
}

// Blowing a line away uncovers new letters, so one boom can set off another.
fn boom_until_quiet(edit dune: Dune, list: WordList) -> List<Boom> {
  proved require dune.is_settled()
  claim terminates
  claim dune.is_settled() and words_on(dune, list).is_empty() and dune.dealt == old dune.dealt
  claim booms_lead(old dune, result, dune)
  claim every boom in result { boom.list == list }
  claim dune.scored == old dune.scored + tiles_scored_by(result)

  var booms = List<Boom>()
  loop {
    decreases dune.tile_count()
    invariant booms_lead(old dune, booms, dune)
    invariant dune.scored == old dune.scored + tiles_scored_by(booms)

    words = words_on(dune, list)
    if words.is_empty() { return booms }
    before = copy dune
    blow_away(edit dune, words, list)
    booms.push(Boom { before, list, words, after: dune })
  }
}

fn blow_away(edit dune: Dune, words: [Word], list: WordList) {
  proved require dune.is_settled() and words == words_on(dune, list) and not words.is_empty()
  claim is_blown_away(old dune, words, dune)
  claim dune.tile_count() < old dune.tile_count()

  // The first word's first letter is sure to go.
  spec first = words[0].line.cell(words[0].from)
  prove words[0].line.has(first) and dune.top(first) is not none
  for cell in 0..cell_count {
    invariant dune.tile_count() <= old dune.tile_count() - if cell > first { 1 } else { 0 }
    invariant every later in cell..cell_count { dune.stacks[later] == old dune.stacks[later] }
    invariant every done in 0..cell { dune.stacks[done] == left_at(old dune, words, done) }
    invariant dune.scored
      == old dune.scored + range_list(0, cell).flat_map(done => scored_at(old dune, words, done))

    if words.any(word => word.line.has(cell)) and dune.top(cell) is not none {
      dune.blow_off(cell, words.any(word => word.covers(cell)))
    }
  }
}
