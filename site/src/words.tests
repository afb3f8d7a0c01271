import crc { crc32 }

// Any word can turn up in somebody's saved game, even one that changes no deal.
test "the list doesn't change, since people's saved drops depend on it" {
  words = dictionary.words
  expect (words.size, crc32(0, words.join(" ").bytes).hex(8)) == (6322, "79987e60")
}

test "nor does the longer list" {
  expect additions.join(" ") == "AYE BETA FAR GAB GAY GOO LEE NUB SPAM SYNC"
}
