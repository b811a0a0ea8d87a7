// Finds the passages that an assignment's submissions share, and groups those that are related.
//
// Supplied words are taken out first. A *run* is then `shortest_match` of the remaining words in a
// row, and a passage is a stretch of overlapping runs that someone outside the team has too.
//
// The submissions of earlier assignments come after the assignment's own, from `first_earlier` on.
// They can be sources, but are never suspects.
part proofs/matching

import graph { UnionFind }
import ./evidence { Evidence, MatchSize, max_sources, Passage, WorkNumber }
import ./supplied { Phrases }
import ./words { Splitting, Vocabulary, WordId }

// This keeps a scan's results small.
pub const max_passages = 100

// Who handed in a submission, and for which of a scan's assignments. The one that's being scanned
// is 0, and those that it lists follow. `teams` has the person's team in each of them.
pub data Author { person: Int, assignment: Size = 0, teams: List<Int?> }

// Whether `source`'s work is never a source for this author's.
fn Author.may_share(self, source: Author) -> Bool {
  @person == source.person
    or @is_mate_in(0, source)
    or (source.assignment > 0 and @is_mate_in(source.assignment, source))
}

fn Author.is_mate_in(self, assignment: Size, other: Author) -> Bool {
  @teams[assignment] is some(team) and other.teams[assignment] == team
}

// `own` is the words that weren't supplied, and `spelling` has the keys of all of them.
data Work {
  author: Author,
  is_supplied: List<Bool>,
  own: List<WordId>,
  spelling: ProofOnly<List<Text>>,
}

pub type Scan {
  shortest_match: MatchSize,
  pub readonly first_earlier: WorkNumber,
  vocabulary: Vocabulary,
  phrases: Phrases,
  works: List<Work> = [],
  materials: ProofOnly<List<Text>>,
}
  claim @phrases.are_of(@materials, @vocabulary)

  // A word is marked as supplied exactly if it's in a phrase of the materials.
  claim every work in @works {
    supplied.are_marks_of(work.is_supplied, work.spelling, @materials, @vocabulary.splitting)
  }

  // The numbers that are compared stand for the words that weren't supplied.
  claim every work in @works { @vocabulary.spells(work.own, work.own_spelling()) }

pub fn Scan.new(
  materials: [Text],
  shortest_match: MatchSize,
  splitting: Splitting,
  first_earlier: WorkNumber,
) -> Scan {
  claim result.is_for(materials, shortest_match, splitting) and result.size() == 0
  claim result.first_earlier == first_earlier

  var vocabulary = Vocabulary(splitting)
  phrases = Phrases.of(materials, edit vocabulary)
  Scan { shortest_match, first_earlier, vocabulary, phrases, materials: proof_only(materials) }
}

// Adds the next submission that was handed in.
pub fn Scan.add(edit self, text: Str, take author: Author) {
  claim @size() == (old self).size() + 1 and @has_work(@size() - 1, text, author)
  claim (old @works).is_prefix_of(@works)
  claim @materials == old @materials and @shortest_match == old @shortest_match
  claim @vocabulary.splitting == old @vocabulary.splitting

  all_words = @vocabulary.read(text)
  is_supplied = @phrases.mark(all_words)
  spec spelling = @vocabulary.splitting.keys_of(text)
  proof supplied.stay_those_of(@phrases, @materials, old @vocabulary, @vocabulary)
  proof supplied.marks_follow_materials(
    @phrases, @materials, @vocabulary, all_words, spelling, is_supplied,
  )
  own = own_positions(is_supplied).map(at => all_words[at])
  @works.push(Work { author, is_supplied, own, spelling: proof_only(spelling) })
}

fn own_positions(is_supplied: [Bool]) -> List<Size> {
  claim result == unmarked(is_supplied)

  var positions = List<Size>()
  for at, is_given in is_supplied {
    if not is_given { positions.push(at) }
  }

  positions
}

// A submission that shares something. `group` is the earliest one that it's linked to, directly or
// through others, and may be itself.
pub data Suspect { work: WorkNumber, group: WorkNumber, evidence: Evidence }

pub fn Scan.suspects(self) -> List<Suspect> {
  claim every suspect in result { @is_evidence_of(suspect.work, suspect.evidence) }
  claim every suspect in result { suspect.work < @first_earlier }

  runs = index_runs(@works, @shortest_match, @first_earlier)
  var found = List<(WorkNumber, Evidence)>()
  for number, work in @works[..@first_earlier] {
    passages = @passages_of(WorkNumber(number), runs)
    if passages.is_empty() { continue }
    kept = longest(passages, work.is_supplied)
    left_out = passages.size - kept.size
    found.push(
      (
        WorkNumber(number),
        Evidence {
          shortest_match: @shortest_match,
          is_supplied: work.is_supplied,
          passages: kept,
          left_out,
          first_earlier: @first_earlier,
        },
      )
    )
  }

  groups = @link(runs)
  found.map(((work, evidence)) => Suspect { work, group: WorkNumber(groups[work]), evidence })
}

// Returns what's left of the suspects of a previous scan, which had the same submissions but less
// material or smaller teams. They're in the order that the work was handed in.
//
// Taking out more words can bring others together into new matches, so this scan's own passages and
// groups can't simply replace the old ones.
pub fn Scan.revise(self, old_suspects: [Suspect]) -> List<Suspect> {
  require every i in 1..old_suspects.size { old_suspects[i - 1].work < old_suspects[i].work }
  claim result.size == old_suspects.size
    and every i in 0..old_suspects.size { result[i].work == old_suspects[i].work }
  claim every suspect in result {
    if suspect.work < @first_earlier { @leaves_counting(suspect.work, suspect.evidence) }
  }

  runs = index_runs(@works, @shortest_match, @first_earlier)
  var left = Map.of(old_suspects, suspect => (suspect.work, suspect))
  for number, work in @works[..@first_earlier] {
    invariant left.size == old_suspects.size
      and every i, entry in left.entry_list() { entry.key == old_suspects[i].work }
    invariant every key, suspect in left {
      suspect.work == key and if key < number { @leaves_counting(key, suspect.evidence) }
    }

    if edit left.get(WorkNumber(number)) is some(suspect) {
      matches = @matches_of(WorkNumber(number), runs)
      suspect.evidence = suspect.evidence.discounted(work.is_supplied, matches)
      proof rests_on_matches(self, number, matches, suspect.evidence)
    }
  }

  // Work that has no case may still link two that have.
  split_groups(left.values(), @link(runs))
}

// Each new group is named after its earliest work. `labels` has the same number for all the work
// that the fair scan links.
fn split_groups(suspects: [Suspect], labels: [Size]) -> List<Suspect> {
  require every i in 0..suspects.size {
    every j in 0..i { suspects[j].work < suspects[i].work }
  }

  // Two cases are together exactly if they were before, and are still linked.
  claim result.size == suspects.size
  claim every i in 0..suspects.size {
    every j in 0..suspects.size {
      (result[i].group == result[j].group)
        == (suspects[i].group == suspects[j].group
          and labels[suspects[i].work] == labels[suspects[j].work])
    }
  }

  claim every i in 0..suspects.size {
    result[i].work == suspects[i].work and result[i].evidence == suspects[i].evidence
  }

  suspects.map(suspect => {
    leader = suspects.first_where(
      other => other.group == suspect.group and labels[other.work] == labels[suspect.work]
    ) else panic("it's together with itself")
    Suspect { ..suspect, group: leader.work }
  })
}

type RunId = u32

// `ids` has each submission's runs in order, where equal runs have the same id. `holders` lists the
// submissions that have a run, in order, if there's more than one. An earlier submission has no
// ids, and is only a holder of the runs that one of the assignment's own has.
data Runs { ids: List<List<RunId>>, holders: Map<RunId, List<WorkNumber>> }

fn index_runs(works: [Work], size: MatchSize, first_earlier: WorkNumber) -> Runs {
  claim result.are_of(works, size)

  var runs = Runs { ids: [], holders: Map() }, first_holders = Map<[WordId], WorkNumber>()
  for at, work in works {
    number = WorkNumber(at)
    var ids = List<RunId>()
    for end in size..work.own.size + 1 {
      invariant runs.ids.size == at and runs.follow(works, size, first_holders)
      invariant ids.size == if number < first_earlier { end - size } else { 0 }
      invariant are_ids_of(ids, work.own, size, first_holders)

      run = work.own[end - size..end]
      prove holds_run(works, number, run)
      id = if number < first_earlier {
        RunId(first_holders.position_or_insert(run, number))
      } else {
        RunId(first_holders.position(run) else continue)
      }

      if number < first_earlier { ids.push(id) }
      first = first_holders.value_at(id)
      if first == number { continue }
      edit holders = runs.holders.get_or_insert_by(id, () => [first])
      if holders.last() != number { holders.push(number) }
    }

    runs.ids.push(ids)
  }

  runs
}

// Returns a submission's passages in order.
fn Scan.passages_of(self, number: WorkNumber, runs: Runs) -> List<Passage> {
  proved require runs.are_of(@works, @shortest_match)
  claim every passage in result { @bears_out(number, passage) }

  // Sharing with a teammate, or with one's own earlier work, never makes a passage.
  claim every passage in result { @has_outside_sources(passage, @works[number].author) }

  var passages = List<Passage>()
  matches = @matches_of(number, runs)
  spec all = matches
  for done, run in take matches {
    invariant every passage in passages { @bears_out(number, passage) }
    invariant if passages.last() is some(last) {
      done > 0 and last.start <= all[done - 1].start and last.end == all[done - 1].end
    }

    invariant every passage in passages { @has_outside_sources(passage, @works[number].author) }

    add_run(edit passages, run, @first_earlier)
  }

  passages
}

// The same, but with each run that matches as a passage by itself, so they may overlap.
fn Scan.matches_of(self, number: WorkNumber, runs: Runs) -> List<Passage> {
  proved require runs.are_of(@works, @shortest_match)
  claim every run in result { @has_outside_sources(run, @works[number].author) }
  claim every run in result { @is_match(number, run) }
  claim every i in 1..result.size {
    result[i - 1].start < result[i].start and result[i - 1].end < result[i].end
  }

  work = @works[number]
  positions = own_positions(work.is_supplied)
  var matches = List<Passage>()
  for at, id in runs.ids[number] {
    invariant if matches.last() is some(last) {
      at > 0
        and at + @shortest_match - 2 < positions.size
        and last.start <= positions[at - 1]
        and last.end <= positions[at + @shortest_match - 2] + 1
    }

    holders = runs.holders.get(id) else continue
    sources = @earliest_outsiders(holders, work.author)
    if sources.is_empty() { continue }
    (start, end) = (positions[at], positions[at + @shortest_match - 1] + 1)
    prove every source in sources {
      every word in start..end { @shares_word(number, word, source) }
    } by {
      same_run_is_shared(self, number, at, source)
    }

    matches.push(Passage { start, end, sources, found_in: holders.size })
  }

  matches
}

spec fn Scan.has_outside_sources(self, passage: Passage, author: Author) -> Bool {
  not passage.sources.is_empty() and every source in passage.sources {
    @works.get(source) is some(other) and are_outsiders(author, other.author)
  }
}

// Splits a run's holders into the assignment's own submissions and the earlier ones.
fn Scan.own_and_earlier(self, holders: [WorkNumber]) -> ([WorkNumber], [WorkNumber]) {
  if holders[holders.size - 1] < @first_earlier { return (holders, []) }
  count = holders.partition_point(holder => holder < @first_earlier)
  (holders[..count], holders[count..])
}

fn Scan.earliest_outsiders(self, holders: [WorkNumber], author: Author) -> List<WorkNumber> {
  claim every source in result { holders.has(source) }
  claim every source in result {
    @works.get(source) is some(other) and are_outsiders(author, other.author)
  }

  (own, earlier) = @own_and_earlier(holders)
  var outsiders = List<WorkNumber>()
  outsiders.reserve(min(holders.size, max_sources))
  for some_holders in [earlier, own] {
    for holder in some_holders {
      if not author.may_share(@works[holder].author) { outsiders.push(holder) }
      if outsiders.size == max_sources { return outsiders }
    }
  }

  outsiders
}

// Returns the first submission that each is linked to by matches, directly or through others.
fn Scan.link(self, runs: Runs) -> List<Size> {
  var links = UnionFind()
  for _, holders in runs.holders {
    (own, earlier) = @own_and_earlier(holders)

    // Unless they're all one team, each matches the first, or someone who does.
    are_joined = own.any(other => @is_source_for(own[0], other))
    if are_joined {
      for work in own[1..] { _ = links.union(own[0], work) }
    }

    for source in earlier {
      for work in own {
        if not @is_source_for(work, source) { continue }
        _ = links.union(work, source)
        if are_joined { break }
      }
    }
  }

  links.labels(@works.size)
}

fn Scan.is_source_for(self, work: WorkNumber, holder: WorkNumber) -> Bool {
  not @works[work].author.may_share(@works[holder].author)
}

// A run that overlaps the last passage becomes part of it, so no word is in two passages.
fn add_run(edit passages: List<Passage>, take run: Passage, first_earlier: WorkNumber) {
  if edit passages.last() is some(last) and run.start < last.end {
    last.end = run.end
    last.add_sources(run, first_earlier)
  } else {
    passages.push(run)
  }
}

fn longest(passages: [Passage], is_supplied: [Bool]) -> List<Passage> {
  claim every passage in result { passages.has(passage) }

  passages
    .sorted_by(passage => -evidence.count_unmarked(is_supplied, passage.start, passage.end))
    .first_items(max_passages)
    .sorted_by(passage => passage.start)
}

// ## What the claims mean by a match

pub spec fn Scan.size(self) -> Int { @works.size }

pub spec fn Scan.is_for(
  self,
  materials: [Text],
  shortest_match: Int,
  splitting: Splitting,
) -> Bool {
  @materials == materials
    and @shortest_match == shortest_match
    and @vocabulary.splitting == splitting
}

// Whether the submission with this number is that text, by that author.
pub spec fn Scan.has_work(self, number: Int, text: Str, author: Author) -> Bool {
  @works.get(number) is some(work)
    and work.spelling == @vocabulary.splitting.keys_of(text)
    and work.author == author
}

pub spec fn Scan.author_of(self, number: Int) -> Author? { @works.get(number)?.author }

// Whether they're two people, who aren't teammates now and weren't for the source's work.
pub spec fn are_outsiders(author: Author, source: Author) -> Bool {
  author.person != source.person and every at, team in author.teams {
    if (at == 0 or at == source.assignment) and team is not none {
      source.teams.get(at) != some(team)
    }
  }
}

// The positions of the words that aren't marked, in order.
spec fn unmarked(marks: [Bool]) -> [Int] {
  claim every at in result { 0 <= at < marks.size and not marks[at] }
  claim every j in 0..result.size {
    every i in 0..j { result[i] < result[j] }
  }

  range_list(0, marks.size).filter(at => not marks[at])
}

spec fn Work.own_spelling(self) -> [Text] {
  unmarked(@is_supplied).map(at => @spelling.get(at) else "")
}

spec fn has_run<T: Exact + Equal>(items: [T], run: [T]) -> Bool {
  any end in run.size..=items.size { items[end - run.size..end] == run }
}

// Whether the word `at` of one submission is in a match with `source`. That's `shortest_match`
// unsupplied words in a row, which the source has too, and whose authors are outsiders.
spec fn Scan.shares_word(self, number: Int, at: Int, source: Int) -> Bool {
  opaque
  work = @works.get(number) else return false
  other = @works.get(source) else return false
  positions = unmarked(work.is_supplied)
  are_outsiders(work.author, other.author) and any first in 0..=positions.size - @shortest_match {
    positions[first] <= at <= positions[first + @shortest_match - 1]
      and has_run(other.own_spelling(), work.own_spelling()[first..first + @shortest_match])
  }
}

spec fn Scan.is_matched(self, number: Int, at: Int) -> Bool {
  any source in 0..@works.size { @shares_word(number, at, source) }
}

// Whether all of a passage is in matches, and each of its sources shares one of those.
spec fn Scan.bears_out(self, number: Int, passage: Passage) -> Bool {
  (every at in passage.start..passage.end { @is_matched(number, at) })
    and every source in passage.sources {
      any at in passage.start..passage.end { @shares_word(number, at, source) }
    }
}

spec fn Scan.is_evidence_of(self, number: Int, found: Evidence) -> Bool {
  @works.get(number) is some(work)
    and found.is_supplied == work.is_supplied
    and found.shortest_match == @shortest_match
    and every passage in found.passages { @bears_out(number, passage) }
}

// Whether each word that counts is unsupplied and in one of this scan's matches, and each source
// shares such a word.
spec fn Scan.leaves_counting(self, number: Int, left: Evidence) -> Bool {
  @works.get(number) is some(work) and every passage in left.passages {
    (every at in passage.start..passage.end {
      if left.may_count(at) {
        work.is_supplied.get(at) == false and @is_matched(number, at)
      }
    })
      and every source in passage.sources {
        any at in passage.start..passage.end {
          left.may_count(at) and @shares_word(number, at, source)
        }
      }
  }
}
