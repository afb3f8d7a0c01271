import time { Date }
import ./acts { acts_of }
import ./day { Stage, first_day }
import ./deal { deal }
import ./dune { Dune }
import ./game { Game }

fn placed(sprites: [Sprite]) -> List<(Int, Int, Int)> {
  sprites
    .filter(sprite => sprite.opacity > 0.05)
    .map(sprite => (sprite.tile.id, rounded(sprite.at.x), rounded(sprite.at.y)))
    .sorted()
}

fn rounded(units: F64) -> Int { units.round().to_int() else never }

fn drawn(act: Act, progress: F64, order: Order) -> List<(Int, Int, Int)> {
  scene = scene_of(act, progress, order)
  placed(scene.stacked + scene.flying)
}

test "the acts join up, and carry each tile to where the rules put it" (
  days: u8,
  stage: Stage,
  cells: [Cell; 5],
) {
  var game = Game(deal(first_day.plus_days(days) else never, stage).puzzle)
  for cell in cells {
    var dune: Dune = game.dune
    for act in acts_of(game.drop(cell) else never) {
      expect act.before == dune
      if act.event is :wave(_, _) {
        expect drawn(act, 0.0, game.puzzle.order) == placed(stacked_on(dune))
      }

      dune = act.after
      expect drawn(act, 0.999, game.puzzle.order) == placed(stacked_on(dune))
    }

    expect dune == game.dune
  }
}

fn banners_at_end(cell: Cell) -> List<Banner> {
  game = Game(deal(Date { year: 2027, month: 3, day: 1 }, :dawn).puzzle)
  act = acts_of(game.preview(cell) else never).last() else never
  scene_of(act, 0.5, game.puzzle.order).banners
}

test "a boom's banners give its words and points, and keep off the words themselves" {
  // RUINS fills row 4, and ATE the top of column B, so only row 5 is clear.
  banners = banners_at_end(23)
  expect banners.map(banner => copy banner.text) == ["RUINS  +168", "ATE  +18", "8 topples"]
  expect banners.all(banner => banner.at.y > 504.0)
  expect banners_at_end(12).map(banner => copy banner.text) == ["Echo ×2  OILS  +60"]
}
