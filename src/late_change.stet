// Saves new material or teams for an assignment. Either is taken at any time, since what was
// forgotten before the scan still mustn't count against anyone. After the scan the change is late,
// and is saved together with the fair scans that it calls for.
import error
import server/http { Request, Response, SignedIn }
import server/members { Members }
import server/private_rows { Private }
import ./access { Scope, Viewer }
import ./fair_scan { FairScan }
import ./state { AssignmentKey, database, Material, State, Teams }
import ./turns

// A material is added to the assignment's others, and teams replace all of its teams.
pub type Change = material(Material) | teams(Teams)

// `read_change` is called once it's the request's turn, since each fair scan has to include all the
// changes before it. As in a scan, the search comes before the write, which checks that its answer
// is still right.
pub fn make(
  caller: SignedIn<Text>,
  request: Request,
  course: Str,
  id: Str,
  read_change: pure fn(State, Members) -> Change fails error.Error,
) -> Response {
  turns.in_turn(caller, request, course, id, () => {
    accounts = database.members()
    (change, found) = database.read(request, state => {
      wanted = read_change(state, accounts)
      fair = wanted.run_fair_scans(state, access.viewer_for(state, caller, course), id)
      (wanted, fair)
    })

    database.write(request, caller, (state, tx) => {
      viewer = access.writer_for(state, tx, course)
      is_late = access.assignment(state, viewer, id, :set_work).phase == :scanned
      change.check(state, viewer, id, is_late)
      if is_late and change.calls_for_fair_scans(state, viewer, id) {
        fair_scan.save(edit state, viewer, id, found, tx.now)
      }

      match change {
        :material(new) => state.materials.insert((course, id, tx.new_id()), Private(course, new))
        :teams(new) => state.teams.put((course, id), Private(course, new))
      }

      http.empty(204)
    })
  })
}

// The first is lower, so that there's always room for what was forgotten.
const max_materials_before_scan = 200
const max_materials = 400

// Fails if the assignment can't take this change.
fn Change.check(self, state: State, viewer: Viewer, id: Str, is_late: Bool) {
  match self {
    :material(_) => {
      most = if is_late { max_materials } else { max_materials_before_scan }
      if state.materials.count_under((viewer.course(), id)) >= most {
        fail error.conflict("an assignment has at most {most} materials", code: "full")
      }
    }
    :teams(new) => if is_late and new.split_a_team_of(access.teams(state, viewer, id)) {
      fail error.conflict("a team can't be split after the scan", code: "splits_team")
    }
  }
}

// Teams need none if they'll be refused, or could make no difference.
fn Change.calls_for_fair_scans(self, state: State, viewer: Viewer, id: Str) -> Bool {
  match self {
    :material(_) => true
    :teams(new) => {
      recorded = access.teams(state, viewer, id)
      not new.split_a_team_of(recorded) and new.add_teammates_to(recorded)
    }
  }
}

// There are none until the assignment is scanned.
fn Change.run_fair_scans(self, state: State, viewer: Viewer, id: Text) -> List<FairScan> {
  if not @calls_for_fair_scans(state, viewer, id) { return [] }
  scopes = access.scopes_to_revise(state, viewer, id)
  scopes.map(scope => @run_fair_scan(state, scope, (viewer.course(), id)))
}

// Runs a scope's fair scan, as it will be once the assignment `key` has had this change.
fn Change.run_fair_scan(self, state: State, scope: Scope, key: AssignmentKey) -> FairScan {
  spec suspects = scope.suspects(state)
  claim if self is :material(new) {
    result.discounts(suspects, state, scope, scope.material_texts(state) + [new.text])
  }

  claim if self is :material(_) {
    result.spares_teams(suspects, state, scope, scope.teams(state))
  }

  claim if self is :teams(new) {
    result.spares_teams(suspects, state, scope, scope.teams_with(state, key, new))
  }

  claim if self is :teams(_) {
    result.discounts(suspects, state, scope, scope.material_texts(state))
  }

  match self {
    :material(new) =>
      fair_scan.run(state, scope, scope.material_texts(state) + [new.text], scope.teams(state))
    :teams(new) =>
      fair_scan.run(state, scope, scope.material_texts(state), scope.teams_with(state, key, new))
  }
}
