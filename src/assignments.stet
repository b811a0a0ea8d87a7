// The routes by which an instructor sets an assignment, with its permitted teams.
import error
import json { Json }
import server/http { Created, Reply, Request, Response, SignedIn }
import server/members { Members }
import server/private_rows { Private }
import server/verbs { Verbs }
import ./access { Scope, Viewer }
import ./fair_scan { FairScan }
import ./paging { Listing, Wanted }
import ./policy { Policy }
import ./scans
import ./state { Assignment, AssignmentKey, database, Phase, State, Teams, Title }
import ./words

pub fn add_routes(edit router: http.Router<Text>) {
  router.write("POST /courses/:course/assignments", create)
  router.read("GET /courses/:course/assignments", list)
  router.write("POST /courses/:course/assignments/:id/close", close)
  router.with(scans.whole_assignment, group => {
    group.write("PUT /courses/:course/assignments/:id/teams", set_teams)
  })

  router.read("GET /courses/:course/assignments/:id/teams", show_teams)
}

// A submission or a piece of material, as it's sent.
pub type Document = Text
  where it.size <= 100_000 and 1 <= words.latest.split(it).size <= 10_000,
    "must have 1 to 10,000 words, in at most 100,000 bytes"

data NewAssignment is Json { title: Title, policy: Policy = Policy {} }
data AssignmentView is Json { id: Text, title: Text, policy: Policy, phase: Phase }

fn view(id: Str, assignment: Assignment) -> AssignmentView {
  AssignmentView { id, title: assignment.title, policy: assignment.policy, phase: assignment.phase }
}

fn create(caller: SignedIn<Text>, request: Request, course: Str, new: NewAssignment) -> Response {
  database.write(request, caller, (state, tx) => {
    access.writer_for(state, tx, course).permit(:set_work)
    id = tx.new_id()
    assignment = Assignment { title: new.title, policy: new.policy }
    state.assignments.insert((course, id), Private(course, assignment))
    Created(view(id, assignment)).respond()
  })
}

fn list(
  caller: SignedIn<Text>,
  request: Request,
  course: Str,
  wanted: Wanted,
) -> Listing<AssignmentView> {
  database.read(request, state => {
    viewer = access.viewer_for(state, caller, course)
    viewer.permit(:see_assignments)
    rows = state.assignments.all().under(course)
    paging.listing(rows.page(wanted.from, wanted.limit, ((_, id), stored) => {
      view(id, try access.read_assignment(viewer, stored))
    }))
  })
}

fn close(caller: SignedIn<Text>, request: Request, course: Str, id: Str) -> Response {
  database.write(request, caller, (state, tx) => {
    viewer = access.writer_for(state, tx, course)
    var assignment = access.assignment(state, viewer, id, :set_work)
    if assignment.phase == :open { assignment.phase = :closed }
    state.assignments.put((course, id), Private(course, assignment))
    http.json_of(200, view(id, assignment))
  })
}

// ## Permitted teams

type TeamNames = List<Text> where 2 <= it.size <= 50, "must have 2 to 50 students"
data NamedTeams is Json { teams: List<TeamNames> }

// Teams can be recorded at any time, since a forgotten one still mustn't count against anyone.
fn set_teams(
  caller: SignedIn<Text>,
  request: Request,
  course: Str,
  id: Str,
  new: NamedTeams,
) -> Response {
  scans.in_turn(
    caller,
    request,
    course,
    id,
    () => set_teams_in_turn(caller, request, course, id, new),
  )
}

// As in a scan, the search comes before the change, which checks that its answer is still right.
fn set_teams_in_turn(
  caller: SignedIn<Text>,
  request: Request,
  course: Str,
  id: Str,
  new: NamedTeams,
) -> Response {
  accounts = database.members()
  (teams, found) = database.read(request, state => {
    listed = look_up(state, accounts, course, new)
    fair = scan_again(state, access.viewer_for(state, caller, course), id, listed)
    (listed, fair)
  })

  database.write(request, caller, (state, tx) => {
    viewer = access.writer_for(state, tx, course)
    if access.assignment(state, viewer, id, :set_work).phase == :scanned {
      earlier = access.teams(state, viewer, id)
      if not teams.keep_together(earlier) {
        fail error.conflict("a team can't be split after the scan", code: "splits_team")
      }

      if not earlier.keep_together(teams) { fair_scan.save(edit state, viewer, id, found, tx.now) }
    }

    state.teams.put((course, id), Private(course, teams))
    http.empty(204)
  })
}

// Runs each fair scan that these teams call for. There are none until the assignment is scanned, or
// if they split a team or bring nobody new together.
fn scan_again(state: State, viewer: Viewer, id: Text, teams: Teams) -> List<FairScan> {
  earlier = access.teams(state, viewer, id)
  if not teams.keep_together(earlier) or earlier.keep_together(teams) { return [] }
  scopes = access.scopes_to_revise(state, viewer, id)
  scopes.map(scope => scan_with(state, scope, (viewer.course(), id), teams))
}

// Runs a fair scan in which one of the scope's assignments has these teams.
fn scan_with(state: State, scope: Scope, key: AssignmentKey, teams: Teams) -> FairScan {
  spec suspects = scope.suspects(state)
  claim result.spares_teams(suspects, state, scope, scope.teams_with(state, key, teams))
  claim result.discounts(suspects, state, scope, scope.material_texts(state))

  fair_scan.run(state, scope, scope.material_texts(state), scope.teams_with(state, key, teams))
}

fn look_up(state: State, accounts: Members, course: Str, named: NamedTeams) -> Teams {
  var placed = Set<Text>()
  members = named.teams.map(names => names.map(name => {
    found = state.seat_named(accounts, course, name)
    (member, seat) = found else fail not_a_student()
    if seat.role != :student { fail not_a_student() }
    if not placed.add(member) {
      fail error.bad_request("a student is listed twice", code: "listed_twice")
    }

    member
  }))

  Teams { members }
}

fn not_a_student() -> error.Error {
  error.bad_request("a team has someone who isn't a student in this course", code: "not_a_student")
}

data TeamsView is Json { teams: List<List<Text>> }

fn show_teams(caller: SignedIn<Text>, request: Request, course: Str, id: Str) -> TeamsView {
  database.read(request, state => {
    viewer = access.viewer_for(state, caller, course)
    _ = access.assignment(state, viewer, id, :see_set_up)
    members = access.teams(state, viewer, id).members
    TeamsView { teams: members.map(team => team.map(member => state.name_of(course, member))) }
  })
}
