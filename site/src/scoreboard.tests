import random
import test_tabs { css, open_tab }
import ./calendar { LocalDate }
import ./day { Stage }
import ./deal { deal }
import ./game { Game }
import ./grid { Cell, name_of }
import ./player { Device, cell, is_playing, march_1, open_dune, play }

with test_tabs

test "nobody on the fox's trail is led to give up" with LocalDate = Device { today: "2027-05-29" } {
  set_time_limit(120s)
  tab = open_tab("/")
  open_dune(tab, "dusk")
  play(tab, "A2 D3")
  expect tab.texts(css(".scoreboard .buried"))
    == ["Boom the buried word S T O R M A gem is gone. A plain tile will do."]
  play(tab, "E1")
  expect tab.texts(css(".clue")) == ["Uncovered!"]
}

test "the clue says when a letter of the word has run out" {
  set_time_limit(120s)
  tab = open_tab("/")
  open_dune(tab, "dusk")

  // BLAZE has the dune's only Z.
  play(tab, "A2 A3 B3 D3 E5")
  expect tab.texts(css(".clue")) == ["A gem is gone, and there's no spare."]
}

test "the clue asks for a Reset once the drops that it names are spent" {
  tab = open_tab("/")
  play(tab, "A2")
  expect tab.texts(css(".clue")) == ["Reset, and your first drop can do it, in row 4."]
  tab.click("Undo")
  expect tab.texts(css(".clue")) == ["Your first drop can do it, in row 4."]

  open_dune(tab, "noon")
  play(tab, "C3")
  expect tab.texts(css(".clue")) == ["Your first 2 drops can do it, in row 3."]
  play(tab, "C1")
  expect tab.texts(css(".clue")) == ["Reset, and your first 2 drops can do it, in row 3."]
}

fn keeps_the_gems(game: Game, onto: Cell) -> Bool {
  after = Game.replay(game.puzzle, game.drops + [onto])
  not after.has_found_buried()
    and not (after.dune.scored + after.dune.lost).any(tile => tile.is_gem)
}

test "with every gem in play, the clue only promises drops that are still to come" {
  set_time_limit(120s)
  tab = open_tab("/")
  var rng = random.new(1)
  for (stage, named) in [(Stage.dawn, 1), (Stage.noon, 2), (Stage.dusk, 3)] {
    open_dune(tab, stage.name)
    promise = tab.texts(css(".clue")).join("")
    clues = List.filled_by(6, made => {
      if made < named { copy promise } else { promise.replace("Your", "Reset, and your") }
    })

    var game = Game(deal(march_1, stage).puzzle)
    for made in 0..5 {
      quiet = List.filled_by(25, at => at).filter(at => keeps_the_gems(game, at))
      onto = quiet[rng.below(quiet.size)]
      _ = game.drop(onto)

      // A drop isn't spent until it has played out, or the clue would give away its end.
      tab.click(cell(name_of(onto)))
      expect is_playing(tab) and tab.texts(css(".clue")) == [clues[made]]
      tab.click(cell(name_of(onto)))
      expect tab.texts(css(".clue")) == [clues[made + 1]]
    }

    for made in reverse 0..5 {
      tab.press("u")
      expect tab.texts(css(".clue")) == [clues[made]]
    }
  }
}
