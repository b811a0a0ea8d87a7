// What a scan found in one submission, and how many words of it count.

// The fewest words in a row, leaving out supplied ones, that make a match.
pub type MatchSize = Int where 5 <= it <= 50

// A submission's place in the order that its assignment's were handed in, from 0.
pub type WorkNumber = u32

// The words `start..end` of a submission, which other students' work has too.
// - `sources` are the earliest of those other submissions, in order.
// - `found_in` is the most submissions that have any one of its runs, including this one. A high
//   number suggests a stock phrase.
pub data Passage { start: Size, end: Size, sources: List<WorkNumber>, found_in: Size }
  where start < end

// `is_supplied` has an item for each word of the submission. A passage's id is its position in
// `passages`, and `left_out` counts the shorter ones that there wasn't room for.
pub data Evidence {
  shortest_match: MatchSize,
  is_supplied: List<Bool>,
  passages: List<Passage>,
  left_out: Size = 0,
} where are_apart(passages, is_supplied.size)

fn are_apart(passages: [Passage], word_count: Size) -> Bool {
  every i in 0..passages.size {
    passages[i].end <= word_count and every j in 0..i { passages[j].end <= passages[i].start }
  }
}

// How many of the words `start..end` weren't supplied.
pub fn own_words(is_supplied: [Bool], start: Size, end: Size) -> Size {
  require start <= end <= is_supplied.size

  is_supplied[start..end].count(is_given => not is_given)
}

pub fn Evidence.words_in(self, id: Int) -> Size {
  require 0 <= id < @passages.size

  own_words(@is_supplied, @passages[id].start, @passages[id].end)
}

// How many words count in these passages together. An id may be repeated.
pub fn Evidence.words_in_all(self, ids: [Int]) -> Int {
  // Each word of the submission is counted once or not at all.
  claim result == @counted_before(ids, @is_supplied.size)

  var total = 0
  for id in 0..@passages.size {
    invariant total == @counted_before(ids, @gap_start(id))

    spec passage = @passages[id]
    proof skips(self, ids, @gap_start(id), if ids.has(id) { passage.start } else { passage.end })
    if ids.has(id) {
      proof adds_own_words(self, ids, passage.start, passage.end)
      total += @words_in(id)
    }
  }

  proof skips(self, ids, @gap_start(@passages.size), @is_supplied.size)
  total
}

spec fn Evidence.counts(self, ids: [Int], at: Int) -> Bool {
  @is_supplied.get(at) == false and any id in 0..@passages.size {
    ids.has(id) and @passages[id].start <= at < @passages[id].end
  }
}

pub spec fn Evidence.counted_before(self, ids: [Int], end: Int) -> Int {
  range_list(0, end).count(at => @counts(ids, at))
}

// Where the gap before this passage starts.
spec fn Evidence.gap_start(self, id: Int) -> Int { @passages.get(id - 1)?.end else 0 }

proof fn skips(evidence: Evidence, ids: [Int], start: Int, end: Int) {
  require 0 <= start <= end, every at in start..end { not evidence.counts(ids, at) }
  claim evidence.counted_before(ids, end) == evidence.counted_before(ids, start)

  if start < end { skips(evidence, ids, start, end - 1) }
}

proof fn adds_own_words(evidence: Evidence, ids: [Int], start: Int, end: Int) {
  require 0 <= start <= end <= evidence.is_supplied.size
  require every at in start..end { evidence.counts(ids, at) == not evidence.is_supplied[at] }
  claim evidence.counted_before(ids, end)
    == evidence.counted_before(ids, start)
      + evidence.is_supplied[start..end].count(is_given => not is_given)

  if start < end { adds_own_words(evidence, ids, start, end - 1) }
}

// Whether there's such a passage, and it's still a match. It stops being one if material that's
// added later accounts for too much of it.
pub fn Evidence.stands(self, id: Int) -> Bool {
  0 <= id < @passages.size and @words_in(id) >= @shortest_match
}

pub fn Evidence.standing(self) -> List<Int> {
  List.filled_by(@passages.size, id => id).filter(id => @stands(id))
}

// Returns this evidence with more of its words marked as supplied.
pub fn Evidence.discounted(take self, also_supplied: [Bool]) -> Evidence {
  require also_supplied.size == @is_supplied.size
  claim every at in 0..also_supplied.size {
    result.is_supplied[at] == (@is_supplied[at] or also_supplied[at])
  }

  is_supplied = List.filled_by(@is_supplied.size, at => @is_supplied[at] or also_supplied[at])
  Evidence { ..self, is_supplied }
}
