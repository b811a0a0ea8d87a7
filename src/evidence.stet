// What a scan found in one submission, and how many words of it count.

// The fewest words in a row, leaving out supplied ones, that make a match.
pub type MatchSize = Int where 5 <= it <= 50

// A submission's place in the order that its assignment's were handed in, from 0. In a scan and its
// sources, the numbers go on through the earlier assignments that it lists, in the list's order.
pub type WorkNumber = u32

// The words `start..end` of a submission, which other students' work has too.
// - `sources` are the earliest of those other submissions, in order, with earlier assignments'
//   first.
// - `found_in` is the most submissions that have any one of its runs, including this one. A high
//   number suggests a stock phrase.
pub data Passage { start: Size, end: Size, sources: List<WorkNumber>, found_in: Size }
  where start < end

// This keeps a passage small, even if a whole class hands in the same text.
pub const max_sources = 10

// Takes in the sources of a match that this passage has words of.
pub fn Passage.add_sources(edit self, run: Passage, first_earlier: WorkNumber) {
  claim every source in @sources { (old @sources).has(source) or run.sources.has(source) }

  @found_in = max(@found_in, run.found_in)
  if @sources != run.sources {
    @sources.extend(run.sources)
    @sources.sort()
    @sources.dedup()
    @sources.rotate_left(@sources.partition_point(source => source < first_earlier))
    @sources.truncate(max_sources)
  }
}

// `is_supplied` has an item for each word of the submission. A passage's id is its position in
// `passages`, and `left_out` counts the shorter ones that there wasn't room for.
//
// `is_excused` is none until a fair scan leaves a passage's word outside every match. It then
// marks all such words, along with the supplied ones.
//
// Sources from `first_earlier` on are of earlier assignments. Older releases had no such source.
pub data Evidence {
  shortest_match: MatchSize,
  is_supplied: List<Bool>,
  passages: List<Passage>,
  left_out: Size = 0,
  is_excused: List<Bool>? = none,
  first_earlier: WorkNumber = WorkNumber.max_value(),
}
  where fit_without_overlap(passages, is_supplied.size)
    and if is_excused is some(marks) { includes(marks, is_supplied) }

// Whether `marks` is about the same words as `others`, and marks all that it does.
fn includes(marks: [Bool], others: [Bool]) -> Bool {
  marks.size == others.size and every at in 0..marks.size { marks[at] or not others[at] }
}

// Whether the passages are in order, share no word, and end within the submission.
fn fit_without_overlap(passages: [Passage], word_count: Size) -> Bool {
  every i in 0..passages.size {
    passages[i].end <= word_count and every j in 0..i { passages[j].end <= passages[i].start }
  }
}

// Says, for each word of the submission, whether it can't count.
fn Evidence.excused(self) -> [Bool] {
  if @is_excused is some(marks) { marks } else { @is_supplied }
}

// How many of the words `start..end` aren't marked.
pub fn count_unmarked(marks: [Bool], start: Size, end: Size) -> Size {
  require start <= end <= marks.size

  marks[start..end].count(is_marked => not is_marked)
}

pub fn Evidence.words_in(self, id: Int) -> Size {
  require 0 <= id < @passages.size

  count_unmarked(@excused(), @passages[id].start, @passages[id].end)
}

// How many words count in these passages together. An id may be repeated.
pub fn Evidence.words_in_all(self, ids: [Int]) -> Int {
  // Each word of the submission is counted once or not at all.
  claim result == @counted_before(ids, @is_supplied.size)

  var total = 0
  for id in 0..@passages.size {
    invariant total == @counted_before(ids, @gap_start(id))

    spec passage = @passages[id]
    proof skips(self, ids, @gap_start(id), if ids.has(id) { passage.start } else { passage.end })
    if ids.has(id) {
      proof adds_unexcused_words(self, ids, passage.start, passage.end)
      total += @words_in(id)
    }
  }

  proof skips(self, ids, @gap_start(@passages.size), @is_supplied.size)
  total
}

// Whether this word counts, if it's in a passage.
pub spec fn Evidence.may_count(self, at: Int) -> Bool {
  @is_supplied.get(at) == false and if @is_excused is some(marks) { marks.get(at) == false }
}

spec fn Evidence.counts(self, ids: [Int], at: Int) -> Bool {
  @may_count(at) and any id in 0..@passages.size {
    ids.has(id) and @passages[id].start <= at < @passages[id].end
  }
}

pub spec fn Evidence.counted_before(self, ids: [Int], end: Int) -> Int {
  range_list(0, end).count(at => @counts(ids, at))
}

// Where the gap before this passage starts.
spec fn Evidence.gap_start(self, id: Int) -> Int { @passages.get(id - 1)?.end else 0 }

proof fn skips(evidence: Evidence, ids: [Int], start: Int, end: Int) {
  require 0 <= start <= end, every at in start..end { not evidence.counts(ids, at) }
  claim evidence.counted_before(ids, end) == evidence.counted_before(ids, start)

  if start < end { skips(evidence, ids, start, end - 1) }
}

proof fn adds_unexcused_words(evidence: Evidence, ids: [Int], start: Int, end: Int) {
  require 0 <= start <= end <= evidence.is_supplied.size
  require every at in start..end { evidence.counts(ids, at) == not evidence.excused()[at] }
  claim evidence.counted_before(ids, end)
    == evidence.counted_before(ids, start)
      + evidence.excused()[start..end].count(is_excused => not is_excused)

  if start < end { adds_unexcused_words(evidence, ids, start, end - 1) }
}

// Whether there's such a passage, and it's still a match. It stops being one if late material or
// a late team leaves too few of its words counting.
pub fn Evidence.stands(self, id: Int) -> Bool {
  0 <= id < @passages.size and @words_in(id) >= @shortest_match
}

// The claims about findings go by `stands`, so this says what it means without `words_in`.
pub proof fn stands_on_words_that_count(evidence: Evidence, id: Int) {
  require 0 <= id < evidence.passages.size
  claim evidence.stands(id)
    == (evidence.counted_before([id], evidence.is_supplied.size) >= evidence.shortest_match)

  passage = evidence.passages[id]
  skips(evidence, [id], 0, passage.start)
  adds_unexcused_words(evidence, [id], passage.start, passage.end)
  skips(evidence, [id], passage.end, evidence.is_supplied.size)
}

pub fn Evidence.standing(self) -> List<Int> {
  claim every id: Int { result.has(id) == @stands(id) }

  all = List.filled_by(@passages.size, id => id)
  prove every id in 0..all.size { all[id] == id and all.has(id) }
  all.filter(id => @stands(id))
}

// The sources of all of its passages.
pub fn Evidence.sources(self) -> Set<WorkNumber> {
  var all = Set<WorkNumber>()
  for passage in @passages { all.extend(passage.sources) }
  all
}

// ## The fair scan

// Returns what's left of this evidence after the fair scan, which is the scan as it would have been
// with all the material and the teams so far. `matches` are the runs of this submission that it
// matches, in order.
pub fn Evidence.discounted(take self, also_supplied: [Bool], matches: [Passage]) -> Evidence {
  require also_supplied.size == @is_supplied.size
  claim every at in 0..also_supplied.size {
    result.is_supplied[at] == (@is_supplied[at] or also_supplied[at])
  }

  claim result.only_discounts(self)

  // A word goes on counting exactly if it's in one of the matches, and isn't supplied.
  claim every passage in @passages {
    every at in passage.start..passage.end {
      result.may_count(at) == (@may_count(at) and not also_supplied[at] and is_in_any(matches, at))
    }
  }

  // Nobody is a source unless they share a match that covers a word that counts in the passage.
  claim every passage in result.passages {
    every source in passage.sources {
      any run in matches {
        run.sources.has(source) and any at in passage.start..passage.end {
          run.start <= at < run.end and result.may_count(at)
        }
      }
    }
  }

  size = @is_supplied.size
  (was_matched, is_matched) = (covered(@passages, size), covered(matches, size))
  is_supplied = List.filled_by(size, at => @is_supplied[at] or also_supplied[at])
  is_excused = List.filled_by(size, at => {
    @excused()[at] or also_supplied[at] or (was_matched[at] and not is_matched[at])
  })

  Evidence {
    ..self,
    is_supplied,
    passages: @passages.map(passage => passage.sourced_from(matches, is_excused, @first_earlier)),
    is_excused: if is_excused == is_supplied { none } else { is_excused },
  }
}

spec fn is_in_any(stretches: [Passage], at: Int) -> Bool {
  any stretch in stretches { stretch.start <= at < stretch.end }
}

// Says, for each word of a submission, whether it's in one of these stretches.
fn covered(stretches: [Passage], word_count: Size) -> List<Bool> {
  claim result.size == word_count
  claim every at in 0..word_count { result[at] == is_in_any(stretches, at) }

  var is_covered = List.filled(word_count, false)
  for stretch in stretches { is_covered[stretch.start..stretch.end].fill(true) }

  is_covered
}

// Returns the passage with the sources of just those matches that cover a word that counts in it.
fn Passage.sourced_from(
  self,
  matches: [Passage],
  is_excused: [Bool],
  first_earlier: WorkNumber,
) -> Passage {
  claim result.start == @start and result.end == @end
  claim every source in result.sources {
    any run in matches {
      run.sources.has(source)
        and any at in @start..@end { run.start <= at < run.end and is_excused.get(at) == false }
    }
  }

  var sourced = Passage { ..self, sources: [], found_in: 1 }
  for position in matches.partition_point(run => run.end <= @start)..matches.size {
    run = matches[position]
    if run.start >= @end { break }
    (start, end) = (max(run.start, @start), min(run.end, @end))
    if start < end and is_excused[start..end].has(false) { sourced.add_sources(run, first_earlier) }
  }

  sourced
}

// Whether this has the same passages as `was`, and every word that was discounted there still is.
pub fn Evidence.only_discounts(self, was: Evidence) -> Bool {
  (@shortest_match, @passages.size, @left_out, @first_earlier)
      == (was.shortest_match, was.passages.size, was.left_out, was.first_earlier)
    and every id, passage in @passages {
      passage.start == was.passages[id].start and passage.end == was.passages[id].end
    }
    and includes(@is_supplied, was.is_supplied)
    and includes(@excused(), was.excused())
}
