import random
import test_tabs { BrowserTab, css, open_tab }
import ./calendar { LocalDate }
import ./day { Stage }
import ./deal { deal }
import ./game { Game }
import ./grid { Cell, name_of }
import ./player {
  Device, cell, date, drop_on, is_playing, march_1, open_dune, play, score, stars_on_tabs,
}

with test_tabs

fn earned(tab: BrowserTab) -> List<Bool> {
  List.filled_by(3, at => tab.count(css(".scoreboard li:nth-child({at + 1}) .earned")) == 1)
}

test "the goals are stated, and each earns its own star, but not before it's been seen" {
  set_time_limit(120s)
  tab = open_tab("/")
  expect tab.texts(css(".scoreboard li")) == [
    "Boom the buried word R U I N S Your first drop can do it, in row 4.",
    "Boom 5 words (0 so far)",
    "Match the fox's 339",
  ]

  tab.click(cell("D5"))
  expect earned(tab) == [false, false, false] and score(tab) == "0"
  tab.click(cell("D5"))
  expect earned(tab) == [true, false, false] and score(tab) == "186, Best 186"
  for name in ["C3", "A1", "D5"] { drop_on(tab, name) }
  expect earned(tab) == [true, true, false] and tab.is_visible("(8 so far)")
  drop_on(tab, "B2")
  expect score(tab) == "339, Best 339" and stars_on_tabs(tab) == [3, 0, 0]
}

test "the buried word earns its star whichever tiles spell it" {
  set_time_limit(120s)
  tab = open_tab("/")
  for _ in 0..57 { tab.click("Previous day") }
  open_dune(tab, "dusk")
  expect date(tab) == "No. 3 · Jan 3, 2027"

  // This spells STORM with a plain T, and then four more words.
  play(tab, "A1")
  expect tab.texts(css(".finds li.buried")) == ["STORM 180"]
  expect tab.texts(css(".clue")) == ["Uncovered!"] and earned(tab)[0]
}

test "Reset keeps the stars and the best score" {
  tab = open_tab("/")
  drop_on(tab, "D5")
  tab.click("Reset")
  drop_on(tab, "C3")
  expect score(tab) == "70, Best 186" and earned(tab) == [true, false, false]
}

test "the clue says when a gem is gone, and when the word is out" {
  tab = open_tab("/")

  // This makes NOT in row 4, which takes the gem N. There's a plain one in B2.
  drop_on(tab, "E4")
  expect tab.texts(css(".clue")) == ["A gem is gone. A plain tile will do."]
  tab.click("Undo")
  drop_on(tab, "D5")
  expect tab.texts(css(".clue")) == ["Uncovered!"]
}

test "nobody on the fox's trail is led to give up" with LocalDate = Device { today: "2027-05-29" } {
  set_time_limit(120s)
  tab = open_tab("/")
  open_dune(tab, "dusk")
  play(tab, "A2 D3")
  expect tab.texts(css(".scoreboard .buried"))
    == ["Boom the buried word S T O R M A gem is gone. A plain tile will do."]
  play(tab, "E1")
  expect tab.texts(css(".clue")) == ["Uncovered!"]
}

test "the clue says when a letter of the word has run out" {
  set_time_limit(120s)
  tab = open_tab("/")
  open_dune(tab, "dusk")

  // BLAZE has the dune's only Z.
  play(tab, "A2 A3 B3 D3 E5")
  expect tab.texts(css(".clue")) == ["A gem is gone, and there's no spare."]
}

test "the clue asks for a Reset once the drops that it names are spent" {
  tab = open_tab("/")
  play(tab, "A2")
  expect tab.texts(css(".clue")) == ["Reset, and your first drop can do it, in row 4."]
  tab.click("Undo")
  expect tab.texts(css(".clue")) == ["Your first drop can do it, in row 4."]

  open_dune(tab, "noon")
  play(tab, "C3")
  expect tab.texts(css(".clue")) == ["Your first 2 drops can do it, in row 3."]
  play(tab, "C1")
  expect tab.texts(css(".clue")) == ["Reset, and your first 2 drops can do it, in row 3."]
}

fn keeps_the_gems(game: Game, onto: Cell) -> Bool {
  after = Game.replay(game.puzzle, game.drops + [onto])
  not after.has_found_buried()
    and not (after.dune.scored + after.dune.lost).any(tile => tile.is_gem)
}

test "with every gem in play, the clue only promises drops that are still to come" {
  set_time_limit(120s)
  tab = open_tab("/")
  var rng = random.new(1)
  for (stage, named) in [(Stage.dawn, 1), (Stage.noon, 2), (Stage.dusk, 3)] {
    open_dune(tab, stage.name)
    promise = tab.texts(css(".clue")).join("")
    clues = List.filled_by(6, made => {
      if made < named { copy promise } else { promise.replace("Your", "Reset, and your") }
    })

    var game = Game(deal(march_1, stage).puzzle)
    for made in 0..5 {
      quiet = List.filled_by(25, at => at).filter(at => keeps_the_gems(game, at))
      onto = quiet[rng.below(quiet.size)]
      _ = game.drop(onto)

      // A drop isn't spent until it has played out, or the clue would give away its end.
      tab.click(cell(name_of(onto)))
      expect is_playing(tab) and tab.texts(css(".clue")) == [clues[made]]
      tab.click(cell(name_of(onto)))
      expect tab.texts(css(".clue")) == [clues[made + 1]]
    }

    for made in reverse 0..5 {
      tab.press("u")
      expect tab.texts(css(".clue")) == [clues[made]]
    }
  }
}
