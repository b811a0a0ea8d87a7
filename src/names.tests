import random

fn has_any(text: Str, names: [Text]) -> Bool { find_any(text, names) is not none }

test "a name is found however it's punctuated or capitalized" {
  text = each("bo.diaz", "See BO DIAZ.", "Bo Diaz's essay", "Bo\nDiaz\u{2019}s", "as O'Brien says")
  expect has_any(text, ["obrien", "bo.diaz"])
}

test "part of a word or of a name isn't a name" {
  expect not has_any("Both cannot be right, Mr Diaz.", ["bo", "ann", "bo.diaz"])
  expect not has_any("...", ["__"]) and not has_any("Bo", [])
}

test "a name is found with an ending stuck to it, and if it has no letters" {
  expect has_any("This is O'Brien's essay.", [each("obrien", "o'brien")])
  expect has_any("김철수가 먼저 냈습니다.", ["김철수"])
  expect has_any("It's what __ wrote.", ["__"])
}

// An account's name, and a way that staff might write it.
const spellings: List<(Text, Text)> = [
  ("ann.lee", "Ann Lee"),
  ("obrien", "O'Brien"),
  ("o.brien", "O\u{2019}Brien"),
  ("d'arcy.o.neil", "D'Arcy O'Neil"),
  ("jos\u{e9}", "JOSE\u{301}"),
  ("alexandra", "Alex\u{ad}andra"),
  ("s03", "S03"),
  ("иван", "Иван"),
  ("李明", "李明"),
  ("김철수", "김철수"),
  ("สมชาย", "สมชาย"),
  ("^_^", "^_^"),
]

// What a sentence may have just before a name, and just after it.
const lead_ins: List<Text> = [
  "",
  "See ",
  "(",
  "'",
  "le texte d'",
  "x\u{200b}",
  "和",
  "ユーザー",
  "ของ",
]

const endings: List<Text> = ["", ".", "'s", "\u{2019}s", "\u{2bc}s", "'nin", "的", "가", "เขียน"]

test "a name is found wherever a reader would see it" {
  for (name, written) in spellings {
    others = spellings.map(((other, _)) => other).filter(other => not other.ends_with("brien"))
    for lead_in in lead_ins {
      for ending in endings {
        text = "{lead_in}{written}{ending}"
        expect find_any(text, [name]) == name and find_any(text, others + [name]) == name
        expect not has_any(text, others.filter(other => other != name))
      }
    }
  }
}

test "a name isn't found inside a word, or across two" {
  expect not has_any(each("Joanna's", "annals", "Ann a", "an\u{ad}nals", "anna\u{301}"), ["anna"])
}

test "a name isn't taken for another that only looks like it" {
  (latin, cyrillic) = ("coco", "\u{441}\u{43e}\u{441}\u{43e}")
  expect has_any("Dear {cyrillic}", [cyrillic])
  expect not has_any("Dear {latin}", [cyrillic]) and not has_any("Dear {cyrillic}", [latin])
}

// Each row has the ways to write one letter, in either case and in any language.
const letters: List<List<Text>> = [
  ["i", "I", "ı", "İ", "I\u{307}"],
  ["í", "Í", "ı\u{301}", "İ\u{301}"],
  ["ş", "Ş", "S\u{327}"],
  ["ż", "Ż", "z\u{307}"],
  ["z", "Z"],
  ["ǰ", "J\u{30c}"],
  ["σ", "ς", "Σ"],
]

fn spelled(rows: [Int], edit rng: random.Rng) -> Text {
  rows.map(row => letters[row][rng.below(letters[row].size)]).join("")
}

test "a name is found exactly if it has the same letters, however each is written" (seed: u64) {
  var rng = random.new(seed)
  rows = List.filled_by(1 + rng.below(5), _ => rng.below(letters.size))
  name = spelled(rows, edit rng)
  expect find_any("See {spelled(rows, edit rng)}{endings[rng.below(endings.size)]}", [name]) == name

  var other = copy rows
  other[rng.below(rows.size)] = rng.below(letters.size)
  expect has_any("See {spelled(other, edit rng)}.", [name]) == (other == rows)
}
