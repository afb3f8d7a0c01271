import ./day { Stage, first_day }
import ./deal { deal }
import ./game { Game }

test "each act knows the words that are still to come, and each boom has its own words' points" (
  days: u8,
  stage: Stage,
) {
  dealt = deal(first_day.plus_days(days) else never, stage)
  var game = Game(dealt.puzzle)
  for cell in dealt.trail {
    outcome = game.drop(cell) else never
    var topples = 0, heard = List<Find>()
    for act in acts_of(outcome) {
      expect act.words_to_come == outcome.finds.size - heard.size
      match act.event {
        :fall(onto, tile) => expect onto == cell and act.after.top(cell) == tile
        :wave(cells, _) => topples += cells.size
        :boom(words, finds) => {
          expect finds.map(find => copy find.text) == words.map(word => copy word.text)
          heard.extend(finds)
        }
      }

      expect act.topples == topples
    }

    expect heard == outcome.finds and topples == outcome.turn.topples()
  }
}
