// The routes that show a case and take it through its stages.
import error
import json { Json }
import server/http { Request, Response, SignedIn }
import server/private_rows { Private }
import server/saved_state { Tx }
import server/verbs { Verbs }
import ./access { Action, Viewer }
import ./case_view { CaseView }
import ./hearing {
  Answer, Appeal, Ballot, Case, Dismissal, Notice, Refusal, Reply, Stage, Statement, Vote,
}
import ./names
import ./paging { Listing, PageSize }
import ./state { CaseFile, database, State }

pub fn add_routes(edit router: http.Router<Text>) {
  router.with_errors(with_the_name, group => add_case_routes(edit group))
}

fn add_case_routes(edit router: http.Router<Text>) {
  router.read("GET /courses/:course/cases", list)
  router.read("GET /courses/:course/cases/:id", show)
  router.write("POST /courses/:course/cases/:id/notice", notify)
  router.write("POST /courses/:course/cases/:id/notice/passages", add_passages)
  router.write("POST /courses/:course/cases/:id/dismissal", dismiss)
  router.write("POST /courses/:course/cases/:id/open", open)
  router.write("POST /courses/:course/cases/:id/appeal", appeal)

  // These have a statement for each of 100 passages, which is 2.4 MB if every byte is escaped.
  router.with(http.Options { max_body: 3 << 20 }, group => {
    group.write("POST /courses/:course/cases/:id/reply", answer)
    group.write("POST /courses/:course/cases/:id/ballots", vote)
  })
}

data WantedCases is http.Query { stage: Stage? = none, from: Text = "", limit: PageSize = 50 }
data CaseSummary is Json { id: Text, assignment: Text, student: Text, stage: Stage }

fn list(
  caller: SignedIn<Text>,
  request: Request,
  course: Str,
  wanted: WantedCases,
) -> Listing<CaseSummary> {
  now = Clock.now()
  database.read(request, state => {
    viewer = access.viewer_for(state, caller, course)
    (from, limit) = (wanted.from, wanted.limit)
    if viewer.only_cases_of() is some(student) {
      own = state.cases.all_with_key(it => it.student, (course, student))
      return paging.listing(own.page(from, limit, ((_, id), stored) => {
        summary(state, viewer, id, stored, wanted.stage, now)
      }))
    }

    paging.listing(state.cases.all().under(course).page(from, limit, ((_, id), stored) => {
      summary(state, viewer, id, stored, wanted.stage, now)
    }))
  })
}

// Returns none if the viewer may not see the case, or it isn't at the stage that they asked for.
fn summary(
  state: State,
  viewer: Viewer,
  id: Str,
  stored: Private<CaseFile>,
  wanted: Stage?,
  now: Moment,
) -> CaseSummary? {
  file = try access.read_case(state, viewer, stored, now)
  stage = file.case.stage(now)
  if wanted is some(only) and stage != only { return none }
  student = state.name_of(viewer.course(), file.case.student)
  CaseSummary { id, assignment: file.assignment, student, stage }
}

fn show(caller: SignedIn<Text>, request: Request, course: Str, id: Str) -> CaseView {
  now = Clock.now()
  database.read(request, state => shown_to(state, caller, course, id, now))
}

// privacy.stet proves what this and `after_step` keep from a student, so put any new logic in them.
pub fn shown_to(
  state: State,
  caller: SignedIn<Text>,
  course: Str,
  id: Str,
  now: Moment,
) -> CaseView {
  viewer = access.viewer_for(state, caller, course)
  case_view.of(state, viewer, id, access.case_file(state, viewer, id, now), now)
}

// Takes one step of a case, saves it, and responds with the case as the caller now sees it.
// `told` is what staff have written that the student will read.
fn advance(
  edit state: State,
  tx: Tx,
  course: Str,
  id: Str,
  action: Action,
  told: Str = "",
  step: fn(edit Case) fails Refusal,
) -> Response {
  (file, view) = after_step(state, tx, course, id, action, told, step)
  state.cases.put((course, id), Private(course, file))
  http.json_of(200, view)
}

// Returns the file to save, and the caller's view of it.
pub fn after_step(
  state: State,
  tx: Tx,
  course: Str,
  id: Str,
  action: Action,
  told: Str,
  step: fn(edit Case) fails Refusal,
) -> (CaseFile, CaseView) {
  viewer = access.writer_for(state, tx, course)
  viewer.permit(action)
  var file = access.case_file(state, viewer, id, tx.now)
  step(edit file.case) catch refusal { fail explain(refusal) }
  if not told.is_empty()
      and names.find_any(told, access.related_names(state, viewer, file)) is some(name) {
    fail names_a_student(name)
  }

  view = case_view.of(state, viewer, id, file, tx.now)
  (file, view)
}

// An error's own message is logged, so the name goes beside it until `with_the_name` responds.
fn names_a_student(name: Text) -> error.Error {
  refusal =
    error.bad_request("the student will read this, and it names another", code: "names_a_student")
  error.with_sentence(refusal, `the student will read this, and it names another: {name}`, [
    ("name", name),
  ])
}

fn with_the_name(_request: Request, failure: error.Error) -> Response {
  if failure.client_code() != "names_a_student" { fail failure }
  (sentence, values) = failure.sentence() else panic("`names_a_student` gives it one")
  message = sentence.replace(`{name}`, values[0].1)
  http.json(400, json.object().put("error", failure.client_code()).put("message", message).finish())
}

fn explain(refusal: Refusal) -> error.Error {
  match refusal {
    :wrong_stage(stage) =>
      error.conflict("that can't be done now, at the stage {stage}", code: "wrong_stage")
    :wrong_passages => error.bad_request(
      "those aren't the passages that this step takes, once each",
      code: "wrong_passages",
    )
    :already_voted => error.conflict("you have already voted on this case", code: "already_voted")
  }
}

// ## Screening

data NewNotice is Json { passages: List<Int>, message: Statement }

fn notify(
  caller: SignedIn<Text>,
  request: Request,
  course: Str,
  id: Str,
  new: NewNotice,
) -> Response {
  database.write(request, caller, (state, tx) => {
    notice = Notice {
      passages: new.passages.sorted(),
      message: new.message,
      screener: tx.user_id,
      sent_at: tx.now,
    }

    advance(edit state, tx, course, id, :screen, new.message, case => case.notify(notice))
  })
}

data NewPassages is Json { passages: List<Int> }

fn add_passages(
  caller: SignedIn<Text>,
  request: Request,
  course: Str,
  id: Str,
  new: NewPassages,
) -> Response {
  database.write(request, caller, (state, tx) => {
    advance(edit state, tx, course, id, :screen, case => case.add_passages(new.passages, tx.now))
  })
}

data NewDismissal is Json { reason: Statement }

fn dismiss(
  caller: SignedIn<Text>,
  request: Request,
  course: Str,
  id: Str,
  new: NewDismissal,
) -> Response {
  database.write(request, caller, (state, tx) => {
    dismissal = Dismissal { reason: new.reason, screener: tx.user_id, at: tx.now }
    advance(edit state, tx, course, id, :screen, case => case.dismiss(dismissal))
  })
}

// ## The student's reply

// The first call after a notice or an addition records that the student was shown the passages.
// Later ones only read, since each write saves the whole case, and may store its response too.
fn open(caller: SignedIn<Text>, request: Request, course: Str, id: Str) -> Response {
  now = Clock.now()
  view = database.read(request, state => {
    access.viewer_for(state, caller, course).permit(:defend)
    shown_to(state, caller, course, id, now)
  })

  if view.opened_at is not none { return http.json_of(200, view) }
  database.write(request, caller, (state, tx) => {
    advance(edit state, tx, course, id, :defend, case => case.open(tx.now))
  })
}

data NewReply is Json { answers: List<Answer> }

fn answer(
  caller: SignedIn<Text>,
  request: Request,
  course: Str,
  id: Str,
  new: NewReply,
) -> Response {
  database.write(request, caller, (state, tx) => {
    reply = Reply { answers: Frozen.of(new.answers), sent_at: tx.now }
    advance(edit state, tx, course, id, :defend, case => case.answer(reply))
  })
}

// ## The panel and the appeal

data NewBallot is Json { votes: List<Vote> }

fn vote(
  caller: SignedIn<Text>,
  request: Request,
  course: Str,
  id: Str,
  new: NewBallot,
) -> Response {
  database.write(request, caller, (state, tx) => {
    ballot = Ballot { panelist: tx.user_id, votes: Frozen.of(new.votes), cast_at: tx.now }
    reasons = new.votes.map(each => each.reason).join("\n")
    advance(edit state, tx, course, id, :vote, reasons, case => case.vote(ballot))
  })
}

data NewAppeal is Json { passages: List<Int>, grounds: Statement }

fn appeal(
  caller: SignedIn<Text>,
  request: Request,
  course: Str,
  id: Str,
  new: NewAppeal,
) -> Response {
  database.write(request, caller, (state, tx) => {
    lodged = Appeal { passages: new.passages.sorted(), grounds: new.grounds, sent_at: tx.now }
    advance(edit state, tx, course, id, :defend, case => case.lodge(lodged))
  })
}
