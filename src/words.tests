import random

fn keys(text: Str) -> List<Text> { latest.keys(text) }

test "case, punctuation and spacing are ignored" {
  expect keys("  The CAT,\n sat -- on 2 mats.") == ["the", "cat", "sat", "on", "2", "mats"]
  expect keys("").is_empty() and keys(" ... '' ").is_empty()
}

test "an apostrophe or an invisible character doesn't split a word" {
  expect keys("don't don\u{2019}t 'dont'") == ["dont", "dont", "dont"]
  expect keys("don\u{2018}t don\u{2bc}t") == ["dont", "dont"]
  expect keys("pho\u{200b}to\u{ad}synthesis") == ["photosynthesis"]
}

test "different ways to type a word match" {
  expect keys("Caf\u{e9} cafe\u{301}") == ["caf\u{e9}", "caf\u{e9}"]
  expect keys("\u{fb01}ne STRASSE Stra\u{df}e") == ["fine", "strasse", "strasse"]
}

test "each Chinese or Japanese character is a word" {
  expect keys("DNA\u{5149}\u{5408}x") == ["dna", "\u{5149}", "\u{5408}", "x"]
}

test "words are in order, and each reads the same by itself" (text: Text) {
  var done = 0
  for word in latest.split(text) {
    expect done <= word.start < word.end <= text.size
    expect keys(text[word.start..word.end]) == [word.key]
    done = word.end
  }
}

test "a vocabulary gives matching words the same id" {
  var vocabulary = Vocabulary(latest)
  expect vocabulary.read("a b A") == [0, 1, 0]
  expect vocabulary.read("c, B") == [2, 1]
}

fn every_char() -> List<Char> {
  List
    .filled_by(0x110000, code => Char.of(u32(code)))
    .filter_map(c => c)
    .filter(c => unicode.category(c) is not :unassigned | :private_use)
}

// Saved cases depend on this, and a newer Unicode could change it with no edit here.
test "words start and end where they did, next to any character" {
  splitting = each(Splitting.all)
  var digest: u64 = 0
  for c in every_char() {
    for word in splitting.split("{c} a{c}b 光{c}{c}") {
      digest = digest *% 1_000_003 +% u64(word.start * 32 + word.end)
    }
  }

  expect digest == match splitting {
    :first => 14_733_017_528_398_508_732
    :second | :third | :fourth => 5_321_413_330_627_994_380
  }
}

fn in_sentences(c: Char) -> Text { "{c} a{c}b 光{c} か{c} ｶ{c}" }

test "a text has the same words whether or not its marks are composed" {
  for c in every_char() {
    text = in_sentences(c)
    expect keys(unicode.nfd(text)) == keys(text) and keys(unicode.nfc(text)) == keys(text)
  }
}

test "a radical, a subscript digit, or a wide or narrow form reads as the usual character" {
  for c in every_char() {
    if c is '\u{2e80}'..='\u{2fdf}' | '₀'..='₉' | '\u{ff00}'..='\u{ffef}' {
      expect keys(in_sentences(c)) == keys(unicode.nfkc(in_sentences(c)))
    }
  }
}

test "a letter reads the same in each of its cases" {
  for c in every_char().filter(c => unicode.is_letter(c)) {
    for other in [unicode.upper_char(c), unicode.lower_char(c), unicode.title_char(c)] {
      expect keys("{other} a{other}b") == keys("{c} a{c}b")
    }
  }
}

test "a text has the same words whichever way each i is written" (seed: u64) {
  var rng = random.new(seed), plain = "", swapped = ""
  forms: List<Text> = ["i", "I", "ı", "İ", "I\u{307}", "i\u{307}", "\u{456}", "\u{406}\u{307}"]
  between: List<Text> = [
    "",
    "",
    " ",
    "'",
    "ş",
    "ż",
    "ǰ",
    "ж",
    "光",
    "\u{301}",
    "\u{323}",
    "\u{328}",
  ]
  for _ in 0..30 {
    after = between[rng.below(between.size)]
    plain.add("i{after}")
    swapped.add("{forms[rng.below(forms.size)]}{after}")
  }

  expect keys(swapped) == keys(plain) and keys(unicode.nfc(swapped)) == keys(plain)
}

// The letters that README.md lists, in both cases, and the Latin ones that they stand for.
const look_alikes = "\u{430}\u{435}\u{43e}\u{440}\u{441}\u{443}\u{445}\u{456}\u{458}\u{455}\u{3bf}"
  + "\u{410}\u{415}\u{41e}\u{420}\u{421}\u{423}\u{425}\u{406}\u{408}\u{405}\u{39f}"

const originals = "aeopcyxijsoAEOPCYXIJSO"

test "a text has the same words whichever letters are swapped for look-alikes" (seed: u64) {
  var rng = random.new(seed), typed = "", swapped = ""
  (latin, others) = (originals.char_list(), look_alikes.char_list())
  between: List<Text> = ["", "", "", " ", "'", "b", "ß", "ж", "光", "\u{301}", "\u{308}", "\u{30c}"]
  for _ in 0..30 {
    (at, after) = (rng.below(latin.size), between[rng.below(between.size)])
    typed.add("{latin[at]}{after}")
    swapped.add("{if rng.below(2) == 0 { others[at] } else { latin[at] }}{after}")
  }

  expect keys(swapped) == keys(typed) and keys(unicode.nfc(swapped)) == keys(typed)
}

fn has_look_alike(found: [Text]) -> Bool {
  unicode.nfd(found.join("")).chars.any(part => look_alikes.contains("{part}"))
}

test "no look-alike is left in any character, and no other letter is taken for a Latin one" {
  for c in every_char() {
    expect not has_look_alike(keys("{c}"))
    earlier = Splitting.second.keys("{c}")
    if c is 'İ' | 'ı' | '\u{1d6a4}' {  // The last is mathematics' form of ı.
      expect keys("{c}") == ["i"]
    } else if not has_look_alike(earlier) {
      expect keys("{c}").map(key => unicode.nfc(key)) == earlier.map(key => unicode.nfc(key))
    }
  }
}

test "any other letter keeps its dot, and an i keeps its other accents" {
  expect keys("iż ıċ İ\u{323} ı\u{301}") == ["iż", "iċ", "\u{1ecb}", "\u{ed}"]
}
