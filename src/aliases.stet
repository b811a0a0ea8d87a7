// A student knows each of their sources only by an alias, which is "Student 1" and so on.
//
// A case's aliases are a list of work that only grows, and an alias is a position in that list.
// Work joins it when it first comes into the student's view, which happens in two ways:
// - The student opens a notice. The list isn't saved then, since the case's record says which
//   passages they were shown, and in what order.
// - A fair scan changes the sources. That loses the old ones, so the list so far is saved, as
//   `kept_aliases`.
import ./evidence { Evidence, WorkNumber }
import ./hearing { Case }
import ./state { CaseFile }

// The work that has an alias in this case, in order, whether or not it's still a source.
pub fn given_in(file: CaseFile) -> List<WorkNumber> {
  with_new_sources(file.kept_aliases, file.case.evidence, passages_as_first_shown(file.case))
}

// The same, once a fair scan has left the case this evidence.
pub fn after_fair_scan(file: CaseFile, left: Evidence) -> List<WorkNumber> {
  with_new_sources(given_in(file), left, file.case.shown())
}

// The alias of each piece of work in `given_in`, in the same order.
pub fn names_in(file: CaseFile) -> Map<WorkNumber, Text> {
  var names = Map<WorkNumber, Text>()
  for at, work in given_in(file) { names[work] = "Student {at + 1}" }
  names
}

// The passages that the student has been shown, once each, in the order that they first were.
fn passages_as_first_shown(case: Case) -> List<Int> {
  Set.of(case.earlier_rounds.flat_map(round => round.shown) + case.shown()).keys()
}

// Returns `known`, and then any other sources of these passages as they first appear.
fn with_new_sources(known: [WorkNumber], found: Evidence, ids: [Int]) -> List<WorkNumber> {
  // Aliases are positions in this list, so nothing that's known moves, and nothing is there twice.
  claim known.is_prefix_of(result)
  claim every i in known.size..result.size {
    every j in 0..i { result[i] != result[j] }
  }

  // It gains just the sources of those passages.
  claim every work: WorkNumber {
    result.has(work) == (known.has(work) or cites(found, ids, work))
  }

  var all = copy known, seen = Set.of(known)
  for done, id in ids {
    sources = found.passages[id].sources
    for at, source in sources {
      invariant every work: WorkNumber { seen.has(work) == all.has(work) }
      invariant every work: WorkNumber {
        seen.has(work)
          == (known.has(work) or cites(found, ids[..done], work) or sources[..at].has(work))
      }

      if seen.add(source) { all.push(source) }
    }
  }

  all
}

spec fn cites(found: Evidence, ids: [Int], work: WorkNumber) -> Bool {
  any id in ids {
    found.passages.get(id) is some(passage) and passage.sources.has(work)
  }
}
