// What a scan found in one submission, and how many words of it count.

// The fewest words in a row, leaving out supplied ones, that make a match.
pub type MatchSize = Int where 5 <= it <= 50

// A submission's place in the order that its assignment's were handed in, from 0.
pub type WorkNumber = u32

// The words `start..end` of a submission, which other students' work has too.
// - `sources` are the earliest of those other submissions, in order.
// - `found_in` is the most submissions that have any one of its runs, including this one. A high
//   number suggests a stock phrase.
pub data Passage { start: Size, end: Size, sources: List<WorkNumber>, found_in: Size }
  where start < end

// `is_supplied` has an item for each word of the submission. A passage's id is its position in
// `passages`, and `left_out` counts the shorter ones that there wasn't room for.
pub data Evidence {
  shortest_match: MatchSize,
  is_supplied: List<Bool>,
  passages: List<Passage>,
  left_out: Size = 0,
} where are_apart(passages, is_supplied.size)

fn are_apart(passages: [Passage], word_count: Size) -> Bool {
  every i in 0..passages.size {
    passages[i].end <= word_count and every j in 0..i { passages[j].end <= passages[i].start }
  }
}

// How many of the words `start..end` weren't supplied.
pub fn own_words(is_supplied: [Bool], start: Size, end: Size) -> Size {
  require start <= end <= is_supplied.size

  is_supplied[start..end].count(is_given => not is_given)
}

pub fn Evidence.words_in(self, id: Int) -> Size {
  require 0 <= id < @passages.size

  own_words(@is_supplied, @passages[id].start, @passages[id].end)
}

// How many words count in these passages together. An id may be repeated.
pub fn Evidence.words_in_all(self, ids: [Int]) -> Int {
  var total = 0
  for id in 0..@passages.size {
    if ids.has(id) { total += @words_in(id) }
  }

  total
}

// Whether there's such a passage, and it's still a match. It stops being one if material that's
// added later accounts for too much of it.
pub fn Evidence.stands(self, id: Int) -> Bool {
  0 <= id < @passages.size and @words_in(id) >= @shortest_match
}

pub fn Evidence.standing(self) -> List<Int> {
  List.filled_by(@passages.size, id => id).filter(id => @stands(id))
}

// Returns this evidence with more of its words marked as supplied.
pub fn Evidence.discounted(take self, also_supplied: [Bool]) -> Evidence {
  require also_supplied.size == @is_supplied.size

  is_supplied = List.filled_by(@is_supplied.size, at => @is_supplied[at] or also_supplied[at])
  Evidence { ..self, is_supplied }
}
