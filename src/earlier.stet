// The routes by which an instructor lists the earlier assignments that a scan compares work with.
import error
import json { Json }
import server/http { Request, Response, SignedIn }
import server/private_rows { Private }
import server/verbs { Verbs }
import ./access { Viewer }
import ./scans
import ./state { AssignmentKey, database, EarlierList, State }
import ./turns

pub fn add_routes(edit router: http.Router<Text>) {
  router.with(turns.whole_assignment, group => {
    group.write("PUT /courses/:course/assignments/:id/earlier", set_list)
  })

  router.read("GET /courses/:course/assignments/:id/earlier", show_list)
}

// The first two bound what one scan reads, and the last how many fair scans one request runs.
const max_listed = 4
const max_listed_submissions = 2_000
const max_listers = 4

data Entry is Json { course: Text, assignment: Text }
data Entries is Json { assignments: List<Entry> }

fn set_list(
  caller: SignedIn<Text>,
  request: Request,
  course: Str,
  id: Str,
  new: Entries,
) -> Response {
  listed = new.assignments.map(entry => (entry.course, entry.assignment))

  // Only a list that may be set joins the queues of the assignments on it.
  database.read(request, state => {
    check_list(state, (course, id), listed, each => access.viewer_for(state, caller, each))
  })

  turns.between_changes(listed.map(key => key.1) + [id], () => {
    database.write(request, caller, (state, tx) => {
      check_list(state, (course, id), listed, each => access.writer_for(state, tx, each))
      state.earlier_lists.put((course, id), Private(course, EarlierList { assignments: listed }))
      http.empty(204)
    })
  })
}

// Fails unless the caller may give `lister` this list. `viewer_in` admits them to a course.
fn check_list(
  state: State,
  lister: AssignmentKey,
  listed: [AssignmentKey],
  viewer_in: fn(Str) -> Viewer fails error.Error,
) {
  own = access.assignment(state, viewer_in(lister.0), lister.1, :set_work)
  phases =
    listed.map(((course, id)) => access.taught_assignment(state, viewer_in(course), id).phase)
  if phases.any(phase => phase != :scanned) {
    fail error.conflict("a listed assignment hasn't been scanned", code: "not_scanned")
  }

  if own.phase == :scanned { fail scans.already_scanned() }
  if Set.of(listed).size < listed.size {
    fail error.bad_request("an assignment is listed twice", code: "listed_twice")
  }

  if listed.size > max_listed {
    fail error.conflict("a list has at most {max_listed} assignments", code: "full")
  }

  if listed.sum(key => state.submissions.count_under(key)) > max_listed_submissions {
    fail error.conflict("a list has at most {max_listed_submissions} submissions", code: "full")
  }

  if listed.any(key => state.listers_of(key).count(other => other != lister) >= max_listers) {
    fail error.conflict("an assignment is on at most {max_listers} lists", code: "full")
  }
}

fn show_list(caller: SignedIn<Text>, request: Request, course: Str, id: Str) -> Entries {
  database.read(request, state => {
    listed = access.earlier_list(state, access.viewer_for(state, caller, course), id)
    Entries { assignments: listed.map(key => Entry { course: key.0, assignment: key.1 }) }
  })
}
