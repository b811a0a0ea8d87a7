// The steps from the matcher's index of runs to the claims about words.
part of matching

// Whether each submission that's listed as holding a run really has it.
spec fn Runs.are_of(self, works: [Work], size: Int) -> Bool {
  opaque
  @ids.size == works.size and every number, ids in @ids {
    every at, id in ids {
      at + size <= works[number].own.size
        and if @holders.get(id) is some(holders) {
          every holder in holders { holds_run(works, holder, works[number].own[at..at + size]) }
        }
    }
  }
}

spec fn holds_run(works: [Work], holder: Int, run: [WordId]) -> Bool {
  works.get(holder) is some(work) and has_run(work.own, run)
}

spec fn are_ids_of(
  ids: [RunId],
  own: [WordId],
  size: Int,
  known: Map<[WordId], WorkNumber>,
) -> Bool {
  every at, id in ids {
    at + size <= own.size
      and known.entry_list().get(id) is some(entry)
      and entry.key == own[at..at + size]
  }
}

spec fn Runs.follow(self, works: [Work], size: Int, known: Map<[WordId], WorkNumber>) -> Bool {
  (every number, ids in @ids {
    number < works.size and are_ids_of(ids, works[number].own, size, known)
  })
    and (every entry in known.entry_list() { holds_run(works, entry.value, entry.key) })
    and every id, holders in @holders {
      known.entry_list().get(id) is some(entry)
        and every holder in holders { holds_run(works, holder, entry.key) }
    }
}

// Whether it has a source, and every one of them shares all of it.
spec fn Scan.is_match(self, number: Int, run: Passage) -> Bool {
  not run.sources.is_empty() and every source in run.sources {
    source < @works.size and every at in run.start..run.end { @shares_word(number, at, source) }
  }
}

proof fn same_run_is_shared(scan: Scan, number: Int, first: Int, source: Int) {
  require 0 <= number < scan.works.size and 0 <= source < scan.works.size
  require are_outsiders(scan.works[number].author, scan.works[source].author)
  require 0 <= first <= scan.works[number].own.size - scan.shortest_match
  require has_run(
    scan.works[source].own,
    scan.works[number].own[first..first + scan.shortest_match],
  )

  spec positions = unmarked(scan.works[number].is_supplied)
  claim every at in positions[first]..=positions[first + scan.shortest_match - 1] {
    scan.shares_word(number, at, source)
  }

  (work, other, size) = (scan.works[number], scan.works[source], scan.shortest_match)
  prove every end in size..=other.own.size {
    if other.own[end - size..end] == work.own[first..first + size] {
      other.own_spelling()[end - size..end] == work.own_spelling()[first..first + size]
    }
  } by {
    // This is where the numbers that the index compares become words.
    words.same_ids_are_same_words(
      scan.vocabulary,
      other.own[end - size..end],
      other.own_spelling()[end - size..end],
      work.own[first..first + size],
      work.own_spelling()[first..first + size],
    )
  }
}

proof fn rests_on_matches(scan: Scan, number: Int, matches: [Passage], left: Evidence) {
  require 0 <= number < scan.works.size, every run in matches { scan.is_match(number, run) }
  require every passage in left.passages {
    every at in passage.start..passage.end {
      if left.may_count(at) {
        scan.works[number].is_supplied.get(at) == false
          and any run in matches { run.start <= at < run.end }
      }
    }
  }

  require every passage in left.passages {
    every source in passage.sources {
      any run in matches {
        run.sources.has(source) and any at in passage.start..passage.end {
          run.start <= at < run.end and left.may_count(at)
        }
      }
    }
  }

  claim scan.leaves_counting(number, left)

  prove every run in matches {
    every at in run.start..run.end { scan.is_matched(number, at) }
  }
}
