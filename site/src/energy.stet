// Why an avalanche always ends. Think of the grid as a dome, with the ground beyond its edge at
// zero. A topple moves its four letters downhill on the whole, so it always costs the dune energy,
// and there's only so much of that. Nothing here is run.
import ./dune { Stacks }
import ./grid { Cell, Direction, Order, cell_count, column_of, neighbor, row_of, side }

pub spec fn altitude(cell: Cell) -> Int {
  claim result > 0

  (row_of(cell) + 1) * (side - row_of(cell)) + (column_of(cell) + 1) * (side - column_of(cell))
}

pub spec fn altitude_beside(cell: Cell, direction: Direction) -> Int {
  if neighbor(cell, direction) is some(next) { altitude(next) } else { 0 }
}

spec fn energy_at(stacks: Stacks, cell: Int) -> Int {
  claim result >= 0

  if 0 <= cell < cell_count { stacks[cell].size * altitude(cell) } else { 0 }
}

pub spec fn energy(stacks: Stacks) -> Int {
  claim result >= 0

  range_list(0, cell_count).sum(cell => energy_at(stacks, cell))
}

pub proof fn slopes_down(cell: Cell, order: Order) {
  claim altitude_beside(cell, order[0])
      + altitude_beside(cell, order[1])
      + altitude_beside(cell, order[2])
      + altitude_beside(cell, order[3])
    < 4 * altitude(cell)
}

pub proof fn energy_of_change(before: Stacks, after: Stacks, cell: Cell) {
  require every other in 0..cell_count { other == cell or after[other] == before[other] }
  claim energy(after) - energy(before) == (after[cell].size - before[cell].size) * altitude(cell)

  sum_differs_at(
    range_list(0, cell_count),
    cell,
    at => energy_at(before, at),
    at => energy_at(after, at),
  )
}
