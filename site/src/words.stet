// The built-in lists: everyday English words of three to five letters, with plurals and no names.

pub const shortest = 3
pub const longest = 5

// A dune keeps the list that it was dealt with, so new words make a new list.
pub type WordList = original | longer

const source: Str = embed "words.txt"

const additions: List<Text> = [
  "AYE", "BETA", "FAR", "GAB", "GAY", "GOO", "LEE", "NUB", "SPAM", "SYNC",
]

// In alphabetical order, so that a word can be found by halving.
type Dictionary { words: List<Text> }
  claim every later in 0..@words.size {
    every earlier in 0..later { @words[earlier] <= @words[later] }
  }

fn Dictionary.new(words: [Text]) -> Dictionary {
  claim is_permutation(result.words, words)

  Dictionary { words: words.sorted() }
}

fn Dictionary.has(self, text: Str) -> Bool {
  claim result == @words.has(text)

  @words.get(@words.partition_point(word => word < text)) == text
}

const dictionary = Dictionary(source.words().list().map(word => Text(word)))

pub fn is_word(text: Str, list: WordList) -> Bool {
  claim result == (dictionary.words.has(text) or (list == :longer and additions.has(text)))

  dictionary.has(text) or (list == :longer and additions.has(text))
}

test "every entry is three to five capitals, comes once, and can be found" {
  entries = source.words().list().map(word => Text(word)) + additions
  for word in entries {
    expect shortest <= word.size <= longest and word.bytes.all(letter => letter is 'A'..='Z')
    expect is_word(word, :longer) and is_word(word, :original) == not additions.has(word)
  }

  expect Set.of(entries).size == entries.size
}

test "a list has whole words, and nothing else" {
  for list in WordList.all {
    for text in ["SAND", "DUNES", "ZOO"] { expect is_word(text, list) }
    for text in ["SAN", "AT", "", "ZZZZZ"] { expect not is_word(text, list) }
  }
}
