// The routes for the teams that may work together on an assignment.
import error
import json { Json }
import server/http { Created, Reply, Request, Response, SignedIn }
import server/members { Members }
import server/private_rows { Private }
import server/verbs { Verbs }
import ./access { Scope, Viewer }
import ./fair_scan { FairScan }
import ./policy { Policy }
import ./scans
import ./state { Assignment, AssignmentKey, database, Phase, State, Teams, Title }
import ./turns
import ./words

pub fn add_routes(edit router: http.Router<Text>) {
  router.with(turns.whole_assignment, group => {
    group.write("PUT /courses/:course/assignments/:id/teams", set_teams)
  })

  router.read("GET /courses/:course/assignments/:id/teams", show_teams)
}

type TeamNames = List<Text> where 2 <= it.size <= 50, "must have 2 to 50 students"
data NamedTeams is Json { teams: List<TeamNames> }

// Teams can be recorded at any time, since a forgotten one still mustn't count against anyone.
fn set_teams(
  caller: SignedIn<Text>,
  request: Request,
  course: Str,
  id: Str,
  new: NamedTeams,
) -> Response {
  turns.in_turn(
    caller,
    request,
    course,
    id,
    () => set_teams_in_turn(caller, request, course, id, new),
  )
}

// As in a scan, the search comes before the change, which checks that its answer is still right.
fn set_teams_in_turn(
  caller: SignedIn<Text>,
  request: Request,
  course: Str,
  id: Str,
  new: NamedTeams,
) -> Response {
  accounts = database.members()
  (teams, found) = database.read(request, state => {
    listed = look_up(state, accounts, course, new)
    fair = scan_again(state, access.viewer_for(state, caller, course), id, listed)
    (listed, fair)
  })

  database.write(request, caller, (state, tx) => {
    viewer = access.writer_for(state, tx, course)
    if access.assignment(state, viewer, id, :set_work).phase == :scanned {
      earlier = access.teams(state, viewer, id)
      if not teams.keep_together(earlier) {
        fail error.conflict("a team can't be split after the scan", code: "splits_team")
      }

      if not earlier.keep_together(teams) { fair_scan.save(edit state, viewer, id, found, tx.now) }
    }

    state.teams.put((course, id), Private(course, teams))
    http.empty(204)
  })
}

// Runs each fair scan that these teams call for. There are none until the assignment is scanned, or
// if they split a team or bring nobody new together.
fn scan_again(state: State, viewer: Viewer, id: Text, teams: Teams) -> List<FairScan> {
  earlier = access.teams(state, viewer, id)
  if not teams.keep_together(earlier) or earlier.keep_together(teams) { return [] }
  scopes = access.scopes_to_revise(state, viewer, id)
  scopes.map(scope => scan_with(state, scope, (viewer.course(), id), teams))
}

// Runs a fair scan in which one of the scope's assignments has these teams.
fn scan_with(state: State, scope: Scope, key: AssignmentKey, teams: Teams) -> FairScan {
  spec suspects = scope.suspects(state)
  claim result.spares_teams(suspects, state, scope, scope.teams_with(state, key, teams))
  claim result.discounts(suspects, state, scope, scope.material_texts(state))

  fair_scan.run(state, scope, scope.material_texts(state), scope.teams_with(state, key, teams))
}

fn look_up(state: State, accounts: Members, course: Str, named: NamedTeams) -> Teams {
  var placed = Set<Text>()
  members = named.teams.map(names => names.map(name => {
    found = state.seat_named(accounts, course, name)
    (member, seat) = found else fail not_a_student()
    if seat.role != :student { fail not_a_student() }
    if not placed.add(member) {
      fail error.bad_request("a student is listed twice", code: "listed_twice")
    }

    member
  }))

  Teams { members }
}

fn not_a_student() -> error.Error {
  error.bad_request("a team has someone who isn't a student in this course", code: "not_a_student")
}

data TeamsView is Json { teams: List<List<Text>> }

fn show_teams(caller: SignedIn<Text>, request: Request, course: Str, id: Str) -> TeamsView {
  database.read(request, state => {
    viewer = access.viewer_for(state, caller, course)
    _ = access.assignment(state, viewer, id, :see_set_up)
    members = access.teams(state, viewer, id).members
    TeamsView { teams: members.map(team => team.map(member => state.name_of(course, member))) }
  })
}
