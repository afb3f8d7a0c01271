import ./grid { Order }
import ./sketch { clockwise, dune_of }
import ./turn { play }

fn aim(rows: [Str], cell: Cell, order: Order = clockwise) -> Scene {
  aimed(play(dune_of(rows), cell, Tile { id: -1, letter: 'T' }, order, :original))
}

test "each chip of a preview sits on the side that its letter would leave by" {
  scene = aim([". . . . .", ". . . . .", ". . JQZ VVV ."], 12)
  offsets = scene.chips.map(chip => {
    "{chip.tile.letter} {(chip.at.x - 330.0).to_fixed(0)} {(chip.at.y - 330.0).to_fixed(0)}"
  })

  expect offsets == ["T 0 -65", "Z 65 0", "Q 0 65", "J -65 0"]
  expect scene.will_topple == [12, 13]
}

test "the chips follow the order that the drop was played in" {
  scene = aim([". . . . .", ". . . . .", ". . JQZ . ."], 12, order: [:west, :south, :east, :north])
  expect scene.chips.map(chip => "{chip.tile.letter} {chip.direction?.name else "stays"}")
    == ["T west", "Z south", "Q east", "J north"]
}

test "a preview lights the line that would boom, and leaves the stacks as they are" {
  scene = aim(["C A X . ."], 2)
  expect scene.glows.map(glow => copy glow.word.text) == ["CAT"]
  expect scene.stacked.map(sprite => sprite.tile.letter) == ['C', 'A', 'X']
  expect scene.chips.map(chip => chip.tile.letter) == ['T'] and scene.will_topple.is_empty()
}
