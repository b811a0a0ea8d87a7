// Recognizes the instructor's own text in a submission.
part proofs/supplied

import unicode
import ./words { Splitting, Vocabulary, WordId }

// This many words in a row from the material are supplied text. It's less than the shortest match
// that an assignment can ask for, so that part of a quotation can't make up most of a match.
const phrase_size = 4

// Every run of `phrase_size` words in the material, and every line of it that's shorter than that,
// such as a template's heading.
pub type Phrases { known: Set<List<WordId>> = Set() }

// Whether words with these keys are a phrase of this material. This is README.md's rule.
pub spec fn is_phrase(spelling: [Text], material: Str, splitting: Splitting) -> Bool {
  is_run_of(spelling, material, splitting)
    or is_short_line_of(spelling, lines_of(material), splitting)
}

// `Str.lines` only knows LF, and text from a word processor or a PDF has other breaks too. A
// template's blank also ends a line, since a student's own words will take its place.
fn split_lines(text: Str) -> List<Str> {
  unicode
    .split_where(text, c => c is '\n'..='\r' | '\u{85}' | '\u{2028}' | '\u{2029}')
    .flat_map(line => line.split_text("___"))
}

// Any text that code can hold meets the condition.
spec fn lines_of(text: Str) -> [Str] {
  if text.size <= Size.max_items() { split_lines(text) } else { [] }
}

spec fn is_run_of(spelling: [Text], text: Str, splitting: Splitting) -> Bool {
  any end in 4..=splitting.keys_of(text).size { splitting.keys_of(text)[end - 4..end] == spelling }
}

spec fn is_short_line_of(spelling: [Text], lines: [Str], splitting: Splitting) -> Bool {
  0 < spelling.size < 4 and any line in lines { splitting.keys_of(line) == spelling }
}

spec fn Phrases.knows(self, spelling: [Text], vocabulary: Vocabulary) -> Bool {
  any ids in @known { vocabulary.spells(ids, spelling) }
}

spec fn Phrases.are_in(self, vocabulary: Vocabulary) -> Bool {
  every ids in @known { vocabulary.has(ids) }
}

// Whether these are all the phrases of the materials, and nothing else.
pub spec fn Phrases.are_of(self, materials: [Text], vocabulary: Vocabulary) -> Bool {
  opaque
  @are_in(vocabulary) and every spelling: List<Text> {
    @knows(spelling, vocabulary)
      == any material in materials { is_phrase(spelling, material, vocabulary.splitting) }
  }
}

pub fn Phrases.of(materials: [Text], edit vocabulary: Vocabulary) -> Phrases {
  claim result.are_of(materials, vocabulary) and vocabulary.splitting == old vocabulary.splitting

  var phrases = Phrases {}
  for done, material in materials {
    invariant phrases.are_of(materials[..done], vocabulary)

    phrases.add_runs(material, edit vocabulary)
    phrases.add_short_lines(material, edit vocabulary)
  }

  phrases
}

fn Phrases.add_runs(edit self, material: Str, edit vocabulary: Vocabulary) {
  proved require @are_in(vocabulary)
  claim @are_in(vocabulary)
  claim every spelling: List<Text> {
    @knows(spelling, vocabulary)
      == ((old self).knows(spelling, old vocabulary)
        or is_run_of(spelling, material, vocabulary.splitting))
  }

  ids = vocabulary.read(material)
  proof outlast_new_words(self, old vocabulary, vocabulary)
  spec all = vocabulary.splitting.keys_of(material)
  for end in phrase_size..ids.size + 1 {
    invariant every spelling: List<Text> {
      @knows(spelling, vocabulary)
        == ((old self).knows(spelling, old vocabulary)
          or any earlier in 4..end { all[earlier - 4..earlier] == spelling })
    }

    @add(ids[end - phrase_size..end], proof_only(all[end - 4..end]), vocabulary)
  }
}

fn Phrases.add_short_lines(edit self, material: Str, edit vocabulary: Vocabulary) {
  proved require @are_in(vocabulary)
  claim @are_in(vocabulary)
  claim every spelling: List<Text> {
    @knows(spelling, vocabulary)
      == ((old self).knows(spelling, old vocabulary)
        or is_short_line_of(spelling, lines_of(material), vocabulary.splitting))
  }

  lines = split_lines(material)
  for done, line in lines {
    invariant every spelling: List<Text> {
      @knows(spelling, vocabulary)
        == ((old self).knows(spelling, old vocabulary)
          or is_short_line_of(spelling, lines[..done], vocabulary.splitting))
    }

    spec earlier = vocabulary
    ids = vocabulary.read(line)
    proof outlast_new_words(self, earlier, vocabulary)
    if 0 < ids.size < phrase_size {
      @add(ids, proof_only(vocabulary.splitting.keys_of(line)), vocabulary)
    }
  }
}

fn Phrases.add(edit self, ids: [WordId], added: ProofOnly<List<Text>>, vocabulary: Vocabulary) {
  proved require @are_in(vocabulary) and vocabulary.has(ids) and vocabulary.spells(ids, added)
  claim @are_in(vocabulary)
  claim every spelling: List<Text> {
    @knows(spelling, vocabulary) == ((old self).knows(spelling, vocabulary) or spelling == added)
  }

  @known.add(copy ids)
}

// Whether the word `at` of a submission is in a phrase of these materials.
pub spec fn is_supplied_by(
  materials: [Text],
  spelling: [Text],
  at: Int,
  splitting: Splitting,
) -> Bool {
  opaque
  any start in 0..=at {
    any end in at + 1..=spelling.size {
      any material in materials { is_phrase(spelling[start..end], material, splitting) }
    }
  }
}

// Whether `marks` has just those words.
pub spec fn are_marks_of(
  marks: [Bool],
  spelling: [Text],
  materials: [Text],
  splitting: Splitting,
) -> Bool {
  opaque
  marks.size == spelling.size and every at in 0..marks.size {
    marks[at] == is_supplied_by(materials, spelling, at, splitting)
  }
}

pub spec fn Phrases.cover(self, submission: [WordId], at: Int) -> Bool {
  any start in 0..=at {
    any end in at + 1..=min(start + 4, submission.size) { @known.has(submission[start..end]) }
  }
}

// Says, for each word of a submission, whether it's supplied text.
pub fn Phrases.mark(self, submission: [WordId]) -> List<Bool> {
  claim result.size == submission.size
  claim every at in 0..submission.size { result[at] == @cover(submission, at) }

  var is_supplied = List.filled(submission.size, false)
  for start in 0..submission.size {
    invariant every at in 0..submission.size {
      is_supplied[at] == any first in 0..min(start, at + 1) {
        any end in at + 1..=min(first + 4, submission.size) { @known.has(submission[first..end]) }
      }
    }

    for at in start..@phrase_end(submission, start) { is_supplied[at] = true }
  }

  is_supplied
}

// Returns where the longest phrase that begins at `start` ends, or `start` if none begins there.
fn Phrases.phrase_end(self, submission: [WordId], start: Size) -> Int {
  require start < submission.size
  claim start <= result <= min(start + 4, submission.size)
  claim result == start or @known.has(submission[start..result])
  claim every end in result + 1..=min(start + 4, submission.size) {
    not @known.has(submission[start..end])
  }

  for end in reverse start + 1..min(start + phrase_size, submission.size) + 1 {
    if @known.has(submission[start..end]) { return end }
  }

  start
}
