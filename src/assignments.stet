// The routes by which an instructor sets an assignment, and closes it.
import json { Json }
import server/http { Created, Reply, Request, Response, SignedIn }
import server/private_rows { Private }
import server/verbs { Verbs }
import ./access
import ./paging { Listing, Wanted }
import ./policy { Policy }
import ./state { Assignment, database, Phase, Title }
import ./words

pub fn add_routes(edit router: http.Router<Text>) {
  router.write("POST /courses/:course/assignments", create)
  router.read("GET /courses/:course/assignments", list)
  router.write("POST /courses/:course/assignments/:id/close", close)
}

// A submission or a piece of material, as it's sent.
pub type Document = Text
  where it.size <= 100_000 and 1 <= words.latest.split(it).size <= 10_000,
    "must have 1 to 10,000 words, in at most 100,000 bytes"

data NewAssignment is Json { title: Title, policy: Policy = Policy {} }
data AssignmentView is Json { id: Text, title: Text, policy: Policy, phase: Phase }

fn view(id: Str, assignment: Assignment) -> AssignmentView {
  AssignmentView { id, title: assignment.title, policy: assignment.policy, phase: assignment.phase }
}

fn create(caller: SignedIn<Text>, request: Request, course: Str, new: NewAssignment) -> Response {
  database.write(request, caller, (state, tx) => {
    access.writer_for(state, tx, course).permit(:set_work)
    id = tx.new_id()
    assignment = Assignment { title: new.title, policy: new.policy }
    state.assignments.insert((course, id), Private(course, assignment))
    Created(view(id, assignment)).respond()
  })
}

fn list(
  caller: SignedIn<Text>,
  request: Request,
  course: Str,
  wanted: Wanted,
) -> Listing<AssignmentView> {
  database.read(request, state => {
    viewer = access.viewer_for(state, caller, course)
    viewer.permit(:see_assignments)
    rows = state.assignments.all().under(course)
    paging.listing(rows.page(wanted.from, wanted.limit, ((_, id), stored) => {
      view(id, try access.read_assignment(viewer, stored))
    }))
  })
}

fn close(caller: SignedIn<Text>, request: Request, course: Str, id: Str) -> Response {
  database.write(request, caller, (state, tx) => {
    viewer = access.writer_for(state, tx, course)
    var assignment = access.assignment(state, viewer, id, :set_work)
    if assignment.phase == :open { assignment.phase = :closed }
    state.assignments.put((course, id), Private(course, assignment))
    http.json_of(200, view(id, assignment))
  })
}
