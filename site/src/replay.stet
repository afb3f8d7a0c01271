// A game that's being watched, one drop at a time.
import ./grid { Cell }

pub type Replay {
  pub readonly drops: List<Cell>,
  pub readonly is_mine: Bool,
  // How many of the drops have been made.
  pub readonly count: Int,
}
  claim 0 <= @count <= @drops.size

pub fn Replay.new(drops: [Cell], is_mine: Bool) -> Replay { Replay { drops, is_mine, count: 0 } }

pub fn Replay.drops_so_far(self) -> List<Cell> { @drops[..@count] }

pub fn Replay.next_cell(self) -> Cell? { @drops.get(@count) }

pub fn Replay.step_on(edit self) {
  // The drop that's made is the one that was previewed.
  claim if (old self).next_cell() is some(cell) {
    @drops_so_far() == (old self).drops_so_far() + [cell]
  } else {
    @count == old @count
  }

  claim @drops == old @drops and @is_mine == old @is_mine

  if @count < @drops.size { @count += 1 }
}

pub fn Replay.step_back(edit self) {
  claim @count == max(old @count - 1, 0) and @drops == old @drops and @is_mine == old @is_mine

  if @count > 0 { @count -= 1 }
}
