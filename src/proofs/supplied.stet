// The steps from the numbers in a set of phrases to the words that they stand for.
part of supplied

pub proof fn stay_those_of(
  phrases: Phrases,
  materials: [Text],
  earlier: Vocabulary,
  later: Vocabulary,
) {
  require phrases.are_of(materials, earlier) and later.extends(earlier)
  claim phrases.are_of(materials, later)
}

proof fn outlast_new_words(phrases: Phrases, earlier: Vocabulary, later: Vocabulary) {
  require phrases.are_in(earlier) and later.extends(earlier)
  claim phrases.are_in(later)
  claim every spelling: List<Text> {
    phrases.knows(spelling, later) == phrases.knows(spelling, earlier)
  }
}

pub proof fn marks_follow_materials(
  phrases: Phrases,
  materials: [Text],
  vocabulary: Vocabulary,
  ids: List<WordId>,
  spelling: [Text],
  marks: [Bool],
) {
  require phrases.are_of(materials, vocabulary) and vocabulary.spells(ids, spelling)
  require marks.size == ids.size and every at in 0..ids.size { marks[at] == phrases.cover(ids, at) }
  claim are_marks_of(marks, spelling, materials, vocabulary.splitting)

  prove every start in 0..=ids.size {
    every end in start..=ids.size {
      phrases.known.has(ids[start..end]) == any material in materials {
        is_phrase(spelling[start..end], material, vocabulary.splitting)
      }
    }
  } by {
    prove vocabulary.spells(ids[start..end], spelling[start..end])
    prove phrases.known.has(ids[start..end]) == phrases.knows(spelling[start..end], vocabulary)
  }
}
