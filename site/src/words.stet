// The built-in list: everyday English words of three to five letters, with plurals and no names.

pub const shortest = 3
pub const longest = 5

const source: Str = embed "words.txt"

// In alphabetical order, so that a word can be found by halving.
type Dictionary { words: List<Text> }
  claim every later in 0..@words.size {
    every earlier in 0..later { @words[earlier] <= @words[later] }
  }

fn Dictionary.new(words: [Text]) -> Dictionary {
  claim is_permutation(result.words, words)

  Dictionary { words: words.sorted() }
}

fn Dictionary.has(self, text: Str) -> Bool {
  claim result == @words.has(text)

  @words.get(@words.partition_point(word => word < text)) == text
}

const dictionary = Dictionary(source.words().list().map(word => Text(word)))

pub fn is_word(text: Str) -> Bool {
  claim result == dictionary.words.has(text)

  dictionary.has(text)
}

test "every entry is three to five capitals, comes once, and can be found" {
  for word in source.words() {
    expect shortest <= word.size <= longest and word.bytes.all(letter => letter is 'A'..='Z')
    expect is_word(word)
  }

  expect Set.of(dictionary.words).size == dictionary.words.size
}

expect is_word("SAND") and is_word("DUNES") and is_word("ZOO")
expect not is_word("SAN") and not is_word("AT") and not is_word("") and not is_word("ZZZZZ")
