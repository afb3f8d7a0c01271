// The built-in list: everyday English words of three to five letters, with plurals and no names.

pub const shortest = 3
pub const longest = 5

const source: Str = embed "words.txt"

// In alphabetical order, so that a word can be found by halving.
const sorted: List<Text> = source.words().list().map(word => Text(word)).sorted()

pub fn is_word(text: Str) -> Bool {
  sorted.get(sorted.partition_point(word => word < text)) == text
}

test "every entry is three to five capitals, comes once, and can be found" {
  for word in source.words() {
    expect shortest <= word.size <= longest and word.bytes.all(letter => letter is 'A'..='Z')
    expect is_word(word)
  }

  expect Set.of(sorted).size == sorted.size
}

expect is_word("SAND") and is_word("DUNES") and is_word("ZOO")
expect not is_word("SAN") and not is_word("AT") and not is_word("") and not is_word("ZZZZZ")
