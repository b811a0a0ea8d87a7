// The fair scan, which is the scan as it would have been with all the material and the teams so
// far.
import ./access { Viewer }
import ./matching { Suspect }
import ./scans { Basis }
import ./state { State, Teams }
import ./supplied
import ./words { Splitting }

// `changed` is what's left of each case that it makes a difference to.
pub data FairScan { basis: Basis, changed: List<Suspect> }

// `materials` and `teams` are all of the assignment's, as they're about to be saved.
pub fn run(state: State, viewer: Viewer, id: Text, materials: [Text], teams: Teams) -> FairScan {
  claim if succeeds {
    result.discounts(access.suspects(state, viewer, id), state, viewer, id, materials)
  }

  claim if succeeds {
    result.spares_teams(access.suspects(state, viewer, id), state, viewer, id, teams)
  }

  earlier = access.suspects(state, viewer, id)
  var changed = List<Suspect>()
  if not earlier.is_empty() {
    for at, left in take revise(state, viewer, id, materials, teams, earlier) {
      if left != earlier[at] { changed.push(left) }
    }
  }

  FairScan { basis: scans.basis_of(state, viewer, id), changed }
}

// Returns what's left of each of the `earlier` suspects.
fn revise(
  state: State,
  viewer: Viewer,
  id: Text,
  materials: [Text],
  teams: Teams,
  earlier: [Suspect],
) -> List<Suspect> {
  claim if succeeds {
    result.size == earlier.size
      and every at in 0..earlier.size { result[at].work == earlier[at].work }
  }

  claim if succeeds {
    every left in result {
      counts_nothing_supplied(
        state,
        viewer,
        id,
        left,
        materials,
        access.splitting(state, viewer, id),
      )
    }
  }

  claim if succeeds {
    every left in result { cites_no_teammate(state, viewer, id, left, teams) }
  }

  (fair, students) = scans.read_work(state, viewer, id, materials, teams)
  revised = fair.revise(earlier)

  // A source's team has another number, and teammates have the same one.
  spec team_of = teams.numbers()
  prove every left in revised {
    if left.work < fair.size() {
      every passage in left.evidence.passages {
        every source in passage.sources {
          source < students.size
            and (team_of.get(students[source]) is none
              or team_of.get(students[source]) != team_of.get(students[left.work]))
        }
      }
    }
  }

  prove every one in students {
    every other in students {
      if teams.has_nobody_in_two() and teams.are_mates(one, other) {
        team_of.has(one) and team_of.get(one) == team_of.get(other)
      }
    }
  }

  revised
}

// Revises the cases. Call it in the change that saves the new material or teams, before it does.
// Fails if no fair scan was run, or if the assignment has changed since.
pub fn save(edit state: State, viewer: Viewer, id: Str, found: FairScan?) {
  fair = found else fail scans.changed_meanwhile()
  if fair.basis != scans.basis_of(state, viewer, id) { fail scans.changed_meanwhile() }
  for left in fair.changed { access.revise_case(edit state, viewer, id, left) }
}

// Whether every case is left counting none of the supplied words, whether or not it's changed.
pub spec fn FairScan.discounts(
  self,
  earlier: [Suspect],
  state: State,
  viewer: Viewer,
  id: Text,
  materials: [Text],
) -> Bool {
  splitting = access.splitting(state, viewer, id)
  (every left in @changed {
    counts_nothing_supplied(state, viewer, id, left, materials, splitting)
  })
    and every was in earlier {
      @changed.any(left => left.work == was.work)
        or counts_nothing_supplied(state, viewer, id, was, materials, splitting)
    }
}

// Submissions are numbered from 0, so any case's number is under their count.
spec fn counts_nothing_supplied(
  state: State,
  viewer: Viewer,
  id: Text,
  left: Suspect,
  materials: [Text],
  splitting: Splitting,
) -> Bool {
  if left.work < state.submissions.count_under((viewer.course(), id)) {
    access.stored_work(state, viewer, id, left.work) is some(work)
      and every passage in left.evidence.passages {
        every at in passage.start..passage.end {
          not (left.evidence.may_count(at)
            and supplied.is_supplied_by(materials, splitting.keys_of(work.text), at, splitting))
        }
      }
  }
}

// Whether every case is left with no teammate among its sources, whether or not it's changed.
pub spec fn FairScan.spares_teams(
  self,
  earlier: [Suspect],
  state: State,
  viewer: Viewer,
  id: Text,
  teams: Teams,
) -> Bool {
  (every left in @changed { cites_no_teammate(state, viewer, id, left, teams) })
    and every was in earlier {
      @changed.any(left => left.work == was.work)
        or cites_no_teammate(state, viewer, id, was, teams)
    }
}

spec fn cites_no_teammate(
  state: State,
  viewer: Viewer,
  id: Text,
  left: Suspect,
  teams: Teams,
) -> Bool {
  opaque
  if teams.has_nobody_in_two()
      and left.work < state.submissions.count_under((viewer.course(), id)) {
    access.stored_work(state, viewer, id, left.work) is some(work)
      and every passage in left.evidence.passages {
        every source in passage.sources {
          access.stored_work(state, viewer, id, source) is some(other)
            and not teams.are_mates(work.student, other.student)
        }
      }
  }
}
