test "case, punctuation and spacing are ignored" {
  expect keys("  The CAT,\n sat -- on 2 mats.") == ["the", "cat", "sat", "on", "2", "mats"]
  expect keys("").is_empty() and keys(" ... '' ").is_empty()
}

test "an apostrophe or an invisible character doesn't split a word" {
  expect keys("don't don\u{2019}t 'dont'") == ["dont", "dont", "dont"]
  expect keys("pho\u{200b}to\u{ad}synthesis") == ["photosynthesis"]
}

test "different ways to type a word match" {
  expect keys("Caf\u{e9} cafe\u{301}") == ["caf\u{e9}", "caf\u{e9}"]
  expect keys("\u{fb01}ne STRASSE Stra\u{df}e") == ["fine", "strasse", "strasse"]
}

test "each Chinese or Japanese character is a word" {
  expect keys("DNA\u{5149}\u{5408}x") == ["dna", "\u{5149}", "\u{5408}", "x"]
}

test "words are in order, and each reads the same by itself" (text: Text) {
  var done = 0
  for word in split(text) {
    expect done <= word.start < word.end <= text.size
    expect keys(text[word.start..word.end]) == [word.key]
    done = word.end
  }
}

test "a vocabulary gives matching words the same id" {
  var vocabulary = Vocabulary()
  expect vocabulary.read("a b A") == [0, 1, 0]
  expect vocabulary.read("c, B") == [2, 1]
}
