// The fair scan, which is the scan as it would have been with all the material and the teams so
// far.
import ./access { Viewer }
import ./matching { Suspect }
import ./scans { Basis }
import ./state { State, Teams }
import ./supplied
import ./words { Splitting }

// `changed` is what's left of each case that it makes a difference to.
pub data FairScan { basis: Basis, changed: List<Suspect> }

// `materials` and `teams` are all of the assignment's, as they're about to be saved.
pub fn run(state: State, viewer: Viewer, id: Text, materials: [Text], teams: Teams) -> FairScan {
  claim if succeeds {
    result.discounts(access.suspects(state, viewer, id), state, viewer, id, materials)
  }

  earlier = access.suspects(state, viewer, id)
  var changed = List<Suspect>()
  if not earlier.is_empty() {
    (fair, _) = scans.read_work(state, viewer, id, materials, teams)
    revised = fair.revise(earlier)
    prove every left in revised {
      counts_nothing_supplied(
        state,
        viewer,
        id,
        left,
        materials,
        access.splitting(state, viewer, id),
      )
    }

    for at, left in take revised {
      if left != earlier[at] { changed.push(left) }
    }
  }

  FairScan { basis: scans.basis_of(state, viewer, id), changed }
}

// Revises the cases. Call it in the change that saves the new material or teams, before it does.
// Fails if no fair scan was run, or if the assignment has changed since.
pub fn save(edit state: State, viewer: Viewer, id: Str, found: FairScan?) {
  fair = found else fail scans.changed_meanwhile()
  if fair.basis != scans.basis_of(state, viewer, id) { fail scans.changed_meanwhile() }
  for left in fair.changed { access.revise_case(edit state, viewer, id, left) }
}

// Whether every case is left counting none of the supplied words, whether or not it's changed.
pub spec fn FairScan.discounts(
  self,
  earlier: [Suspect],
  state: State,
  viewer: Viewer,
  id: Text,
  materials: [Text],
) -> Bool {
  splitting = access.splitting(state, viewer, id)
  (every left in @changed {
    counts_nothing_supplied(state, viewer, id, left, materials, splitting)
  })
    and every was in earlier {
      @changed.any(left => left.work == was.work)
        or counts_nothing_supplied(state, viewer, id, was, materials, splitting)
    }
}

// Submissions are numbered from 0, so any case's number is under their count.
spec fn counts_nothing_supplied(
  state: State,
  viewer: Viewer,
  id: Text,
  left: Suspect,
  materials: [Text],
  splitting: Splitting,
) -> Bool {
  if left.work < state.submissions.count_under((viewer.course(), id)) {
    access.stored_work(state, viewer, id, left.work) is some(work)
      and every passage in left.evidence.passages {
        every at in passage.start..passage.end {
          not (left.evidence.may_count(at)
            and supplied.is_supplied_by(materials, splitting.keys_of(work.text), at, splitting))
        }
      }
  }
}
