// The routes for handing in work, and for reading it.
import error
import json { Json }
import server/http { Created, Reply, Request, Response, SignedIn }
import server/private_rows { Private }
import server/verbs { Verbs }
import ./access
import ./assignments { Document }
import ./evidence { WorkNumber }
import ./paging { Listing, Wanted }
import ./state { database, Submission }

pub fn add_routes(edit router: http.Router<Text>) {
  router.write("POST /courses/:course/assignments/:id/submissions", hand_in)
  router.read("GET /courses/:course/assignments/:id/submissions", list)
  router.read("GET /courses/:course/assignments/:id/submissions/:name", show)
}

// A scan holds all of an assignment's work in memory.
const max_submissions = 2_000

data NewSubmission is Json { text: Document }
data Receipt is Json { student: Text, handed_in_at: Moment }
data SubmissionView is Json { student: Text, handed_in_at: Moment, text: Text }

fn hand_in(
  caller: SignedIn<Text>,
  request: Request,
  course: Str,
  id: Str,
  new: NewSubmission,
) -> Response {
  database.write(request, caller, (state, tx) => {
    viewer = access.writer_for(state, tx, course)
    if access.assignment(state, viewer, id, :hand_in).phase != :open {
      fail error.conflict("the assignment is closed", code: "closed")
    }

    // Work can't be replaced, since who had a passage first is part of the evidence.
    if state.work_of(course, id, tx.user_id) is not none {
      fail error.conflict("you have already handed in this assignment", code: "already_handed_in")
    }

    count = state.submissions.count_under((course, id))
    if count >= max_submissions {
      fail error.conflict("an assignment has at most {max_submissions} submissions", code: "full")
    }

    submission = Submission { student: tx.user_id, handed_in_at: tx.now, text: new.text }
    state.submissions.insert((course, id, WorkNumber(count)), Private(course, submission))
    Created(Receipt { student: state.name_of(course, tx.user_id), handed_in_at: tx.now }).respond()
  })
}

fn list(
  caller: SignedIn<Text>,
  request: Request,
  course: Str,
  id: Str,
  wanted: Wanted,
) -> Listing<Receipt> {
  database.read(request, state => {
    viewer = access.viewer_for(state, caller, course)
    _ = access.assignment(state, viewer, id, :see_all_work)
    rows = state.submissions.all().under((course, id))
    paging.listing(rows.page(wanted.from, wanted.limit, (_, stored) => {
      work = try access.read_submission(viewer, stored)
      Receipt { student: state.name_of(course, work.student), handed_in_at: work.handed_in_at }
    }))
  })
}

// Each way to fail gets the same 404, so that a student can't tell who has handed in.
fn show(
  caller: SignedIn<Text>,
  request: Request,
  course: Str,
  id: Str,
  name: Str,
) -> SubmissionView {
  accounts = database.members()
  database.read(request, state => {
    viewer = access.viewer_for(state, caller, course)
    (student, seat) = error.found(state.seat_named(accounts, course, name))
    stored = error.found(state.work_of(course, id, student))
    work = error.found(access.read_submission(viewer, stored))
    SubmissionView { student: seat.name, handed_in_at: work.handed_in_at, text: work.text }
  })
}
