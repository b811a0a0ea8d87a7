// Recognizes the instructor's own text in a submission.
import ./words { Vocabulary, WordId }

// This many words in a row from the material are supplied text. It's less than the shortest match
// that an assignment can ask for, so that part of a quotation can't make up most of a match.
const phrase_size = 4

// Every run of `phrase_size` words in the material, and every line of it that's shorter than that,
// such as a template's heading.
pub type Phrases { known: Set<List<WordId>> = Set() }

pub fn Phrases.of(materials: [Text], edit vocabulary: Vocabulary) -> Phrases {
  var phrases = Phrases {}
  for material in materials {
    phrases.add_runs(vocabulary.read(material))
    for line in material.lines() {
      heading = vocabulary.read(line)
      if 0 < heading.size < phrase_size { phrases.known.add(heading) }
    }
  }

  phrases
}

fn Phrases.add_runs(edit self, material: [WordId]) {
  claim every start in 0..=material.size - 4 { @known.has(material[start..start + 4]) }
  claim every phrase in old @known { @known.has(phrase) }

  for end in phrase_size..=material.size { @known.add(copy material[end - phrase_size..end]) }
}

// Says, for each word of a submission, whether it's supplied text.
pub fn Phrases.mark(self, submission: [WordId]) -> List<Bool> {
  claim result.size == submission.size
  claim every start in 0..submission.size {
    every end in start + 1..=min(start + 4, submission.size) {
      if @known.has(submission[start..end]) {
        every at in start..end { result[at] }
      }
    }
  }

  var is_supplied = List.filled(submission.size, false)
  for start in 0..submission.size {
    for at in start..@phrase_end(submission, start) { is_supplied[at] = true }
  }

  is_supplied
}

// Returns where the longest phrase that begins at `start` ends, or `start` if none begins there.
fn Phrases.phrase_end(self, submission: [WordId], start: Size) -> Int {
  require start < submission.size
  claim start <= result <= submission.size
  claim every end in result + 1..=min(start + 4, submission.size) {
    not @known.has(submission[start..end])
  }

  for end in reverse start + 1..min(start + phrase_size, submission.size) + 1 {
    if @known.has(submission[start..end]) { return end }
  }

  start
}
