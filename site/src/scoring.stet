// What a drop's words are worth.
import ./turn { Turn }

pub const buried_bonus = 100

// A word that has boomed. Its `round` is 1 if the drop made it, 2 if that boom uncovered it, and so
// on.
pub data Find { text: Text, round: Int, is_buried: Bool, points: Int }

pub table base_points(letters: Int) -> Int {
  5    => 60
  4    => 30
  else => 10
}

// Each stack that toppled adds a point to every word, and then an echo multiplies it.
pub fn find_of(text: Str, topples: Int, round: Int, buried: Str) -> Find {
  is_buried = text == buried
  points = (base_points(text.size) + topples) * round + if is_buried { buried_bonus } else { 0 }
  Find { text, round, is_buried, points }
}

pub fn finds_of(turn: Turn, buried: Str) -> List<Find> {
  // A word that booms never costs the player anything.
  claim every find in result { find.points > 0 }

  var finds = List<Find>()
  for index, boom in turn.booms {
    for word in boom.words {
      finds.push(find_of(word.text, turn.topples(), index + 1, buried))
    }
  }

  finds
}

pub fn total_of(finds: [Find]) -> Int { finds.sum(find => find.points) }

expect find_of("FOX", 0, 1, "OASIS").points == 10
expect find_of("SAND", 7, 1, "OASIS").points == 37
expect find_of("CAMEL", 2, 3, "OASIS").points == 186
expect find_of("OASIS", 2, 2, "OASIS").points == 224
