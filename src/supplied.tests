// Draws a submission with an S for each supplied word, and a dot for each of the others.
fn marks(materials: [Text], submission: Str) -> Text {
  var vocabulary = Vocabulary()
  phrases = Phrases.of(materials, edit vocabulary)
  phrases.mark(vocabulary.read(submission))
    .map(is_supplied => if is_supplied { "S" } else { "." })
    .join("")
}

test "four words in a row from the material are supplied, and three aren't" {
  prompt: List<Text> = ["Explain how plants turn light into sugar."]
  expect marks(prompt, "I say: HOW plants turn light, somehow") == "..SSSS."
  expect marks(prompt, "I say plants turn light somehow") == "......"
  expect marks(prompt, "Explain how plants turn light into sugar") == "SSSSSSS"
}

test "a quotation may cross the material's line breaks, but not go from one material to another" {
  expect marks(["a b c d\ne f g h"], "c d e f") == "SSSS"
  expect marks(["a b c d", "e f g h"], "c d e f") == "...."
}

test "a short line is supplied wherever it appears whole" {
  template: List<Text> = ["Lab report\n\nMethod\r\n"]
  expect marks(template, "Lab report: my lab method") == "SS..S"
}

test "nothing is supplied if there's no material" {
  expect marks([], "a b c d") == "...." and marks([""], "a") == "." and marks(["a"], "") == ""
}

test "a template's headings are supplied if its lines end with a carriage return alone" {
  expect marks(["Aim\rOur method\rResults\rError sources\r"], "Aim: none. Our method: none")
    == "S.SS."
}
