// Where every letter is. Only this file can move a letter, so only it has to keep the totals.
import ./energy { altitude, altitude_beside, energy, energy_of_change, slopes_down }
import ./grid { Cell, Direction, Order, cell_count, neighbor }

// A stack topples when it has this many letters.
pub const full_height = 4

// The id tells apart two tiles that have the same letter. A gem is one of the buried word's tiles.
pub data Tile { id: Int, letter: Char, is_gem: Bool = false }

// There's a stack for each cell, and its last tile is its top one.
pub type Stacks = List<List<Tile>> where it.size == cell_count

pub type Dune {
  pub readonly stacks: Stacks,
  pub readonly scored: List<Tile>,
  pub readonly lost: List<Tile>,
  // Every tile that the dune began with, and every one that has been dropped on it since.
  pub readonly dealt: List<Tile>,
}
  // Each tile is on the dune, in a scored word or off the edge. None is made, changed or mislaid.
  claim every tile: Tile {
    @dealt.count_of(tile)
      == @stacks.sum(stack => stack.count_of(tile)) + @scored.count_of(tile) + @lost.count_of(tile)
  }
  claim @dealt.size == @stacks.sum(stack => stack.size) + @scored.size + @lost.size

pub fn Dune.new(take stacks: Stacks) -> Dune {
  claim result.stacks == stacks and result.scored.is_empty() and result.lost.is_empty()

  dealt = stacks.flat_map(stack => stack)
  Dune { stacks, scored: [], lost: [], dealt }
}

pub fn Dune.tile_count(self) -> Int {
  // These are the ledger's four figures.
  claim result + @scored.size + @lost.size == @dealt.size

  @stacks.sum(stack => stack.size)
}

pub fn Dune.top(self, cell: Cell) -> Tile? {
  // It's the tile that was added last, and that would leave first.
  spec stack = @stacks[cell]
  claim if stack.is_empty() { result is none } else { result == stack[stack.size - 1] }

  @stacks[cell].last()
}

pub fn Dune.is_full(self, cell: Cell) -> Bool { @stacks[cell].size >= full_height }

pub fn Dune.is_settled(self) -> Bool {
  claim result == every cell in 0..cell_count { @stacks[cell].size < full_height }

  @stacks.all(stack => stack.size < full_height)
}

// The tile goes on top of that stack, and nothing else moves.
pub spec fn is_landing(before: Dune, cell: Cell, tile: Tile, after: Dune) -> Bool {
  after.stacks == before.stacks.with_item_at(cell, before.stacks[cell] + [tile])
    and after.dealt == before.dealt + [tile]
    and after.scored == before.scored
    and after.lost == before.lost
}

pub fn Dune.add(edit self, cell: Cell, tile: Tile) {
  claim is_landing(old self, cell, tile, self)

  @stacks[cell].push(tile)
  @dealt.push(tile)
}

// A stack's top four letters go to its neighbors, one each, in the marked order. No other stack
// changes.
pub spec fn is_topple(before: Stacks, cell: Cell, order: Order, after: Stacks) -> Bool {
  stack = before[cell]
  stack.size >= 4
    and after[cell] == stack[..stack.size - 4]
    and every turn in 0..4 {
      if neighbor(cell, order[turn]) is some(next) {
        after[next] == before[next] + [stack[stack.size - 1 - turn]]
      }
    }
    and every other in 0..cell_count {
      other == cell
        or after[other] == before[other]
        or any turn in 0..4 { neighbor(cell, order[turn]) == other }
    }
}

pub fn Dune.topple(edit self, cell: Cell, order: Order) {
  proved require @is_full(cell)
  claim is_topple(old @stacks, cell, order, @stacks)
  claim @dealt == old @dealt and @scored == old @scored
  claim energy(@stacks) < energy(old @stacks)

  proof slopes_down(cell, order)
  @slide(cell, order[0])
  @slide(cell, order[1])
  @slide(cell, order[2])
  @slide(cell, order[3])
}

// Moves the top letter of a stack to its neighbor, or off the edge if it has none that way.
fn Dune.slide(edit self, cell: Cell, direction: Direction) {
  proved require not @stacks[cell].is_empty()
  claim energy(@stacks) == energy(old @stacks) - altitude(cell) + altitude_beside(cell, direction)

  tile = @stacks[cell].pop() else never
  spec lifted = @stacks
  proof energy_of_change(old @stacks, lifted, cell)
  if neighbor(cell, direction) is some(next) {
    @stacks[next].push(tile)
    proof energy_of_change(lifted, @stacks, next)
  } else {
    @lost.push(tile)
  }
}

// Takes the top letter off a stack, into a scored word or else over the edge.
pub fn Dune.blow_off(edit self, cell: Cell, is_scored: Bool) {
  proved require not @stacks[cell].is_empty()
  spec stack = old @stacks[cell]
  claim @stacks == (old @stacks).with_item_at(cell, stack[..stack.size - 1])
  claim @scored == old @scored + if is_scored { [stack[stack.size - 1]] } else { [] }
  claim @dealt == old @dealt

  tile = @stacks[cell].pop() else never
  if is_scored { @scored.push(tile) } else { @lost.push(tile) }
}
