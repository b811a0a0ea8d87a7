// Finds the passages that an assignment's submissions share, and groups those that are related.
//
// Supplied words are taken out first. A *run* is then `shortest_match` of the remaining words in a
// row, and a passage is a stretch of overlapping runs that someone outside the team has too.
import graph { UnionFind }
import ./evidence { Evidence, MatchSize, max_sources, Passage, WorkNumber }
import ./supplied { Phrases }
import ./words { Vocabulary, WordId }

// This keeps a scan's results small.
pub const max_passages = 100

// Whose work a submission is. Those with the same authors are never matched with each other.
pub type Authors = team(Int) | alone(WorkNumber)

// `own` is the words that weren't supplied, and `spelling` has the keys of all of them.
data Work {
  authors: Authors,
  is_supplied: List<Bool>,
  own: List<WordId>,
  spelling: ProofOnly<List<Text>>,
}

pub type Scan {
  shortest_match: MatchSize,
  vocabulary: Vocabulary,
  phrases: Phrases,
  works: List<Work> = [],
  materials: ProofOnly<List<Text>>,
}
  claim @phrases.are_of(@materials, @vocabulary)

  // A word is marked as supplied exactly if it's in a phrase of the materials.
  claim every work in @works {
    supplied.are_marks_of(work.is_supplied, work.spelling, @materials)
  }

pub fn Scan.new(materials: [Text], shortest_match: MatchSize) -> Scan {
  claim result.materials == materials and result.shortest_match == shortest_match
  claim result.works.is_empty()

  var vocabulary = Vocabulary()
  phrases = Phrases.of(materials, edit vocabulary)
  Scan { shortest_match, vocabulary, phrases, materials: proof_only(materials) }
}

// Adds the next submission that was handed in.
pub fn Scan.add(edit self, text: Str, team: Int?) {
  claim @works.size == old @works.size + 1 and (old @works).is_prefix_of(@works)
  claim @works.last() is some(added) and added.spelling == words.keys_of(text)
  claim @materials == old @materials and @shortest_match == old @shortest_match

  all_words = @vocabulary.read(text)
  is_supplied = @phrases.mark(all_words)
  spec spelling = words.keys_of(text)
  proof supplied.stay_those_of(@phrases, @materials, old @vocabulary, @vocabulary)
  proof supplied.marks_follow_materials(
    @phrases, @materials, @vocabulary, all_words, spelling, is_supplied,
  )
  own = own_positions(is_supplied).map(at => all_words[at])
  authors: Authors = if team is some(number) {
    :team(number)
  } else {
    :alone(WorkNumber(@works.size))
  }

  @works.push(Work { authors, is_supplied, own, spelling: proof_only(spelling) })
}

fn own_positions(is_supplied: [Bool]) -> List<Size> {
  var positions = List<Size>()
  for at, is_given in is_supplied {
    if not is_given { positions.push(at) }
  }

  positions
}

// A submission that shares something. `group` is the earliest one that it's linked to, directly or
// through others, and may be itself.
pub data Suspect { work: WorkNumber, group: WorkNumber, evidence: Evidence }

pub fn Scan.suspects(self) -> List<Suspect> {
  runs = index_runs(@works, @shortest_match)
  var links = UnionFind(), found = List<(WorkNumber, Evidence)>()
  for number, work in @works {
    passages = @passages_of(WorkNumber(number), runs, edit links)
    if passages.is_empty() { continue }
    kept = longest(passages, work.is_supplied)
    left_out = passages.size - kept.size
    found.push(
      (
        WorkNumber(number),
        Evidence {
          shortest_match: @shortest_match,
          is_supplied: work.is_supplied,
          passages: kept,
          left_out,
        },
      )
    )
  }

  groups = links.labels(@works.size)
  found.map(((work, evidence)) => Suspect { work, group: WorkNumber(groups[work]), evidence })
}

// Returns what's left of the suspects of an earlier scan, which had the same submissions and teams
// but less material. They're in the order that the work was handed in.
//
// Taking out more words can bring others together into new matches, so this scan's own passages and
// groups can't simply replace the earlier ones.
pub fn Scan.revise(self, earlier: [Suspect]) -> List<Suspect> {
  runs = index_runs(@works, @shortest_match)
  var links = UnionFind(), left = Map.of(earlier, suspect => (suspect.work, suspect))
  for number, work in @works {
    // Work that has no case may still link two that have.
    matches = @matches_of(WorkNumber(number), runs, edit links)
    if edit left.get(WorkNumber(number)) is some(suspect) {
      suspect.evidence = suspect.evidence.discounted(work.is_supplied, matches)
    }
  }

  split_groups(left.values(), links.labels(@works.size))
}

// Each new group is named after its earliest work. `labels` has the same number for all the work
// that the fair scan links.
fn split_groups(suspects: [Suspect], labels: [Size]) -> List<Suspect> {
  require every i in 0..suspects.size {
    every j in 0..i { suspects[j].work < suspects[i].work }
  }

  // Two cases are together exactly if they were before, and are still linked.
  claim result.size == suspects.size
  claim every i in 0..suspects.size {
    every j in 0..suspects.size {
      (result[i].group == result[j].group)
        == (suspects[i].group == suspects[j].group
          and labels[suspects[i].work] == labels[suspects[j].work])
    }
  }

  suspects.map(suspect => {
    leader = suspects.first_where(
      other => other.group == suspect.group and labels[other.work] == labels[suspect.work]
    ) else panic("it's together with itself")
    Suspect { ..suspect, group: leader.work }
  })
}

type RunId = u32

// `ids` has each submission's runs in order, where equal runs have the same id. `holders` lists the
// submissions that have a run, in order, if there's more than one.
data Runs { ids: List<List<RunId>>, holders: Map<RunId, List<WorkNumber>> }

fn index_runs(works: [Work], size: MatchSize) -> Runs {
  var runs = Runs { ids: [], holders: Map() }, first_holders = Map<[WordId], WorkNumber>()
  for at, work in works {
    number = WorkNumber(at)
    var ids = List<RunId>()
    for end in size..=work.own.size {
      id = RunId(first_holders.position_or_insert(work.own[end - size..end], number))
      ids.push(id)
      first = first_holders.value_at(id)
      if first == number { continue }
      edit holders = runs.holders.get_or_insert_by(id, () => [first])
      if holders.last() != number { holders.push(number) }
    }

    runs.ids.push(ids)
  }

  runs
}

// Returns a submission's passages in order, and links it to the work that they're shared with.
fn Scan.passages_of(self, number: WorkNumber, runs: Runs, edit links: UnionFind) -> List<Passage> {
  // Sharing with a teammate never makes a passage.
  claim every passage in result { @has_outside_sources(passage, @works[number].authors) }

  var passages = List<Passage>()
  for run in take @matches_of(number, runs, edit links) {
    invariant every passage in passages { @has_outside_sources(passage, @works[number].authors) }

    add_run(edit passages, run)
  }

  passages
}

// The same, but with each run that matches as a passage by itself, so they may overlap.
fn Scan.matches_of(self, number: WorkNumber, runs: Runs, edit links: UnionFind) -> List<Passage> {
  claim every run in result { @has_outside_sources(run, @works[number].authors) }

  work = @works[number]
  positions = own_positions(work.is_supplied)
  var matches = List<Passage>()
  for at, id in runs.ids[number] {
    holders = runs.holders.get(id) else continue
    sources = @earliest_outsiders(holders, work.authors)

    // One link is enough, since each holder of this run makes its own.
    _ = links.union(number, sources.first() else continue)
    (start, end) = (positions[at], positions[at + @shortest_match - 1] + 1)
    matches.push(Passage { start, end, sources, found_in: holders.size })
  }

  matches
}

spec fn Scan.has_outside_sources(self, passage: Passage, authors: Authors) -> Bool {
  not passage.sources.is_empty() and every source in passage.sources {
    @works.get(source) is some(other) and other.authors != authors
  }
}

fn Scan.earliest_outsiders(self, holders: [WorkNumber], authors: Authors) -> List<WorkNumber> {
  claim every source in result {
    @works.get(source) is some(other) and other.authors != authors
  }

  var outsiders = List<WorkNumber>()
  for holder in holders {
    if @works[holder].authors != authors { outsiders.push(holder) }
    if outsiders.size == max_sources { break }
  }

  outsiders
}

// A run that overlaps the last passage becomes part of it, so no word is in two passages.
fn add_run(edit passages: List<Passage>, take run: Passage) {
  if edit passages.last() is some(last) and run.start < last.end {
    last.end = run.end
    last.add_sources(run)
  } else {
    passages.push(run)
  }
}

fn longest(passages: [Passage], is_supplied: [Bool]) -> List<Passage> {
  passages
    .sorted_by(passage => -evidence.own_words(is_supplied, passage.start, passage.end))
    .first_items(max_passages)
    .sorted_by(passage => passage.start)
}
