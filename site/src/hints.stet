// Hints follow the trail that a dune was dealt with.
import ./grid { Cell }

pub type Hint = drop_on(Cell) | undo(drops: Int)

// Returns none at the end of the trail.
pub fn hint_for(trail: [Cell], drops: [Cell]) -> Hint? {
  // Someone who takes a hint is on the trail afterward.
  claim match result {
    some(:drop_on(cell)) => drops.size < trail.size and drops + [cell] == trail[..drops.size + 1]
    some(:undo(count)) => 0 < count <= drops.size
      and drops.size - count <= trail.size
      and drops[..drops.size - count] == trail[..drops.size - count]
    none => drops == trail
  }

  // Hints can't go round in circles, since none undoes a drop that was on the trail.
  claim if result is some(:undo(count)) {
    trail.get(drops.size - count) != drops[drops.size - count]
  }

  for at, cell in drops {
    if trail.get(at) != cell { return :undo(drops.size - at) }
  }

  :drop_on(try trail.get(drops.size))
}

expect hint_for([3, 4, 5], []) == :drop_on(3) and hint_for([3, 4, 5], [3, 4]) == :drop_on(5)
expect hint_for([3, 4, 5], [3, 9, 5]) == :undo(2) and hint_for([3, 4, 5], [3, 4, 5]) is none
