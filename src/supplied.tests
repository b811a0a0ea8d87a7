import random

// Draws a submission with an S for each supplied word, and a dot for each of the others.
fn marks(materials: [Text], submission: Str) -> Text {
  var vocabulary = Vocabulary(words.latest)
  phrases = Phrases.of(materials, edit vocabulary)
  phrases.mark(vocabulary.read(submission))
    .map(is_supplied => if is_supplied { "S" } else { "." })
    .join("")
}

test "four words in a row from the material are supplied, and three aren't" {
  prompt: List<Text> = ["Explain how plants turn light into sugar."]
  expect marks(prompt, "I say: HOW plants turn light, somehow") == "..SSSS."
  expect marks(prompt, "I say plants turn light somehow") == "......"
  expect marks(prompt, "Explain how plants turn light into sugar") == "SSSSSSS"
}

test "a quotation may cross the material's line breaks, but not go from one material to another" {
  expect marks(["a b c d\ne f g h"], "c d e f") == "SSSS"
  expect marks(["a b c d", "e f g h"], "c d e f") == "...."
}

test "a short line is supplied wherever it appears whole" {
  template: List<Text> = ["Lab report\n\nMethod\r\n"]
  expect marks(template, "Lab report: my lab method") == "SS..S"
}

test "nothing is supplied if there's no material" {
  expect marks([], "a b c d") == "...." and marks([""], "a") == "." and marks(["a"], "") == ""
}

test "a template's headings are supplied if its lines end with a carriage return alone" {
  expect marks(["Aim\rOur method\rResults\rError sources\r"], "Aim: none. Our method: none")
    == "S.SS."
}

// These are all of Unicode's line breaks. Word's soft one is U+000B, and a PDF's page ends in
// U+000C.
test "what's supplied is the same however the material's lines end" (seed: u64) {
  var rng = random.new(seed)
  lines = List.filled_by(5, _ => random_line(edit rng, 6))
  submission = random_line(edit rng, 30)
  breaks: List<Text> = ["\r\n", "\r", "\u{b}", "\u{c}", "\u{85}", "\u{2028}", "\u{2029}"]
  for ending in breaks + [random_blank(edit rng)] {
    expect marks([lines.join(ending)], submission) == marks([lines.join("\n")], submission)
  }

  for space in ["\t", "\u{a0}", "_ ", "__ ", "__ __ ", "....", "----", "[ ]", "＿＿＿"] {
    expect marks([lines.join(space)], submission) == marks([lines.join(" ")], submission)
  }
}

fn random_line(edit rng: random.Rng, most_words: Size) -> Text {
  List.filled_by(rng.below(most_words + 1), _ => "w{rng.below(4)}").join(" ")
}

fn random_blank(edit rng: random.Rng) -> Text { "_".repeat(3 + rng.below(6)) }

test "however a template is filled in, its words are supplied and the student's aren't" (
  seed: u64,
) {
  var rng = random.new(seed), template = "", submission = "", expected = ""
  for at in 0..30 {
    match rng.below(8) {
      0 | 1 => {
        (space, count) = (" ".repeat(rng.below(2)), rng.below(4))
        template.add("{space}{random_blank(edit rng)}{space}")
        submission.add(" mine".repeat(count))
        expected.add(".".repeat(count))
      }
      2 => template.add("\n")
      else => {
        template.add(if template.ends_with("_") { "w{at}" } else { " w{at}" })
        submission.add(" w{at}")
        expected.add("S")
      }
    }
  }

  expect marks([template], submission) == expected
}
