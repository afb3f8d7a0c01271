// What a drop's words are worth.
import ./dune { Tile }
import ./turn { Boom, Turn, scored_tile_is_in_a_word, tiles_scored_by }
import ./words { WordList, is_word }

pub const buried_bonus = 100

// A word that has boomed. Its `round` is 1 if the drop made it, 2 if that boom uncovered it, and so
// on.
pub data Find { text: Text, round: Int, is_buried: Bool, points: Int }

pub table base_points(letters: Int) -> Int {
  5    => 60
  4    => 30
  else => 10
}

// Each stack that toppled adds a point to every word, and then an echo multiplies it.
pub fn find_of(text: Str, topples: Int, round: Int, buried: Str) -> Find {
  is_buried = text == buried
  points = (base_points(text.size) + topples) * round + if is_buried { buried_bonus } else { 0 }
  Find { text, round, is_buried, points }
}

// The words that boomed, in order.
pub spec fn words_of(booms: [Boom]) -> [Text] {
  booms.flat_map(boom => boom.words.map(word => word.text))
}

pub proof fn scored_tile_is_listed(booms: [Boom], tile: Tile) {
  require tiles_scored_by(booms).has(tile)
  claim any text in words_of(booms) { text.chars.list().has(tile.letter) }

  last = booms[booms.size - 1]
  if tiles_scored_by([last]).has(tile) {
    scored_tile_is_in_a_word(last, tile)
  } else {
    scored_tile_is_listed(booms[..booms.size - 1], tile)
  }
}

pub proof fn only_words_are_listed(booms: [Boom], list: WordList) {
  require every boom in booms { boom.list == list }
  claim every text in words_of(booms) { is_word(text, list) }
}

// The round of each word in the first `count` booms.
spec fn rounds_of(booms: [Boom], count: Int) -> [Int] {
  require 0 <= count <= booms.size

  if count == 0 { return [] }
  rounds_of(booms, count - 1) + booms[count - 1].words.map(_ => count)
}

// Each word that boomed is listed once, in order, with its round and its points.
pub spec fn are_credits(finds: [Find], turn: Turn, buried: Str) -> Bool {
  finds.map(find => find.text) == words_of(turn.booms)
    and finds.map(find => find.round) == rounds_of(turn.booms, turn.booms.size)
    and every find in finds {
      is_priced(find, turn.waves.sum(wave => wave.cells.size), buried)
    }
}

// The buried word is known by its spelling, so it counts whichever tiles spell it.
spec fn is_priced(find: Find, topples: Int, buried: Str) -> Bool {
  base = if find.text.size == 5 { 60 } else if find.text.size == 4 { 30 } else { 10 }
  find.is_buried == (find.text == buried)
    and find.points == (base + topples) * find.round + if find.is_buried { 100 } else { 0 }
}

pub fn finds_of(turn: Turn, buried: Str) -> List<Find> {
  claim are_credits(result, turn, buried)

  // A word that booms never costs the player anything.
  claim every find in result { find.points > 0 }

  var finds = List<Find>()
  for index, boom in turn.booms {
    invariant finds.map(find => find.text) == words_of(turn.booms[..index])

    for at, word in boom.words {
      invariant finds.map(find => find.text)
        == words_of(turn.booms[..index]) + boom.words[..at].map(done => done.text)

      finds.push(find_of(word.text, turn.topples(), index + 1, buried))
    }
  }

  finds
}

pub fn total_of(finds: [Find]) -> Int { finds.sum(find => find.points) }

expect find_of("FOX", 0, 1, "OASIS").points == 10
expect find_of("SAND", 7, 1, "OASIS").points == 37
expect find_of("CAMEL", 2, 3, "OASIS").points == 186
expect find_of("OASIS", 2, 2, "OASIS").points == 224
