// The routes for the teams that may work together on an assignment.
import error
import json { Json }
import server/http { Request, Response, SignedIn }
import server/members { Members }
import server/verbs { Verbs }
import ./access
import ./late_change
import ./state { database, State, Teams }
import ./turns

pub fn add_routes(edit router: http.Router<Text>) {
  router.with(turns.whole_assignment, group => {
    group.write("PUT /courses/:course/assignments/:id/teams", set_teams)
  })

  router.read("GET /courses/:course/assignments/:id/teams", show_teams)
}

type TeamNames = List<Text> where 2 <= it.size <= 50, "must have 2 to 50 students"
data NamedTeams is Json { teams: List<TeamNames> }

fn set_teams(
  caller: SignedIn<Text>,
  request: Request,
  course: Str,
  id: Str,
  new: NamedTeams,
) -> Response {
  late_change.make(caller, request, course, id, (state, accounts) => {
    :teams(look_up(state, accounts, course, new))
  })
}

fn look_up(state: State, accounts: Members, course: Str, named: NamedTeams) -> Teams {
  var placed = Set<Text>()
  members = named.teams.map(names => names.map(name => {
    found = state.seat_named(accounts, course, name)
    (member, seat) = found else fail not_a_student()
    if seat.role != :student { fail not_a_student() }
    if not placed.add(member) {
      fail error.bad_request("a student is listed twice", code: "listed_twice")
    }

    member
  }))

  Teams { members }
}

fn not_a_student() -> error.Error {
  error.bad_request("a team has someone who isn't a student in this course", code: "not_a_student")
}

data TeamsView is Json { teams: List<List<Text>> }

fn show_teams(caller: SignedIn<Text>, request: Request, course: Str, id: Str) -> TeamsView {
  database.read(request, state => {
    viewer = access.viewer_for(state, caller, course)
    _ = access.assignment(state, viewer, id, :see_set_up)
    members = access.teams(state, viewer, id).members
    TeamsView { teams: members.map(team => team.map(member => state.name_of(course, member))) }
  })
}
