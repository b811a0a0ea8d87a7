// The fair scan, which is the scan as it would have been with all the material and the teams so
// far.
import ./access { Scope, Viewer }
import ./matching { Suspect }
import ./scan_input { Basis, cites_no_teammate }
import ./state { State, Teams }
import ./supplied
import ./turns

// `changed` is what's left of each case that it makes a difference to.
pub data FairScan { basis: Basis, changed: List<Suspect> }

// `materials` and `teams` are all of the scope's, as they're about to be saved.
pub fn run(state: State, scope: Scope, materials: [Text], teams: [Teams]) -> FairScan {
  claim result.discounts(scope.suspects(state), state, scope, materials)
  claim result.spares_teams(scope.suspects(state), state, scope, teams)

  old_suspects = scope.suspects(state)
  var changed = List<Suspect>()
  if not old_suspects.is_empty() {
    for at, left in take revise(state, scope, materials, teams, old_suspects) {
      if left != old_suspects[at] { changed.push(left) }
    }
  }

  FairScan { basis: scan_input.basis_of(state, scope), changed }
}

// Returns what's left of each of the old suspects.
fn revise(
  state: State,
  scope: Scope,
  materials: [Text],
  teams: [Teams],
  old_suspects: [Suspect],
) -> List<Suspect> {
  claim result.size == old_suspects.size
    and every at in 0..old_suspects.size { result[at].work == old_suspects[at].work }
  claim every left in result { counts_nothing_supplied(state, scope, left, materials) }
  claim every left in result {
    cites_no_teammate(state, scope, left.work, left.evidence, teams)
  }

  (fair, students) = scan_input.read_work(state, scope, materials, teams)
  revised = fair.revise(old_suspects)
  prove every left in revised {
    cites_no_teammate(state, scope, left.work, left.evidence, teams)
  } by {
    scan_input.sources_are_no_teammates(
      fair, students, state, scope, teams, left.work, left.evidence,
    )
  }

  revised
}

// Revises the cases that late material or a late team for this assignment reaches. Call it in the
// change that saves that, before it does. Fails unless each of `access.scopes_to_revise` had its
// fair scan, and hasn't changed since.
pub fn save(edit state: State, viewer: Viewer, id: Str, found: [FairScan], now: Moment) {
  scopes = access.scopes_to_revise(state, viewer, id)
  if found.map(fair => fair.basis) != scopes.map(scope => scan_input.basis_of(state, scope)) {
    fail turns.changed_meanwhile()
  }

  for at, scope in scopes {
    for left in found[at].changed { scope.revise_case(edit state, left, now) }
  }
}

// Whether every case is left counting none of the supplied words, whether or not it's changed.
pub spec fn FairScan.discounts(
  self,
  old_suspects: [Suspect],
  state: State,
  scope: Scope,
  materials: [Text],
) -> Bool {
  (every left in @changed { counts_nothing_supplied(state, scope, left, materials) })
    and every suspect in old_suspects {
      @changed.any(left => left.work == suspect.work)
        or counts_nothing_supplied(state, scope, suspect, materials)
    }
}

// Submissions are numbered from 0, so any case's number is under their count.
spec fn counts_nothing_supplied(
  state: State,
  scope: Scope,
  left: Suspect,
  materials: [Text],
) -> Bool {
  splitting = scope.assignment.splitting()
  if left.work < scope.own_count {
    scope.stored_work(state, left.work) is some(work) and every passage in left.evidence.passages {
      every at in passage.start..passage.end {
        not (left.evidence.may_count(at)
          and supplied.is_supplied_by(materials, splitting.keys_of(work.text), at, splitting))
      }
    }
  }
}

// Whether every case is left with no teammate among its sources, whether or not it's changed.
pub spec fn FairScan.spares_teams(
  self,
  old_suspects: [Suspect],
  state: State,
  scope: Scope,
  teams: [Teams],
) -> Bool {
  (every left in @changed {
    cites_no_teammate(state, scope, left.work, left.evidence, teams)
  })
    and every suspect in old_suspects {
      @changed.any(left => left.work == suspect.work)
        or cites_no_teammate(state, scope, suspect.work, suspect.evidence, teams)
    }
}
