// The routes that show a case and take it through its stages.
import error
import json { Json }
import server/http { Request, Response, SignedIn }
import server/private_rows { Private }
import server/saved_state { Tx }
import server/verbs { Verbs }
import ./access { Action, Viewer }
import ./case_view { CaseView }
import ./hearing { Case, Dismissal, Notice, Refusal, Stage, Statement }
import ./paging { Listing, PageSize }
import ./state { CaseFile, database, State }

pub fn add_routes(edit router: http.Router<Text>) {
  router.read("GET /courses/:course/cases", list)
  router.read("GET /courses/:course/cases/:id", show)
  router.write("POST /courses/:course/cases/:id/notice", notify)
  router.write("POST /courses/:course/cases/:id/dismissal", dismiss)
}

data WantedCases is http.Query { stage: Stage? = none, from: Text = "", limit: PageSize = 50 }
data CaseSummary is Json { id: Text, assignment: Text, student: Text, stage: Stage }

fn list(
  caller: SignedIn<Text>,
  request: Request,
  course: Str,
  wanted: WantedCases,
) -> Listing<CaseSummary> {
  now = Clock.now()
  database.read(request, state => {
    viewer = access.viewer_for(state, caller, course)
    paging.listing(
      state.cases.all().under(course).page(wanted.from, wanted.limit, ((_, id), stored) => {
        file = try access.read_case(viewer, stored, now)
        stage = file.case.stage(now)
        if wanted.stage is some(only) and stage != only { return none }
        student = state.name_of(course, file.case.student)
        CaseSummary { id, assignment: file.assignment, student, stage }
      })
    )
  })
}

fn show(caller: SignedIn<Text>, request: Request, course: Str, id: Str) -> CaseView {
  now = Clock.now()
  database.read(request, state => {
    viewer = access.viewer_for(state, caller, course)
    case_view.of(state, viewer, id, access.case_file(state, viewer, id, now), now)
  })
}

// Takes one step of a case, saves it, and responds with the case as the caller now sees it.
fn advance(
  edit state: State,
  tx: Tx,
  course: Str,
  id: Str,
  action: Action,
  step: fn(edit Case) fails Refusal,
) -> Response {
  viewer = access.writer_for(state, tx, course)
  viewer.permit(action)
  var file = access.case_file(state, viewer, id, tx.now)
  step(edit file.case) catch refusal { fail explain(refusal) }
  state.cases.put((course, id), Private(course, file))
  http.json_of(200, case_view.of(state, viewer, id, file, tx.now))
}

fn explain(refusal: Refusal) -> error.Error {
  match refusal {
    :wrong_stage(stage) =>
      error.conflict("that can't be done now, at the stage {stage}", code: "wrong_stage")
    :wrong_passages => error.bad_request(
      "those aren't the passages that this step takes, once each",
      code: "wrong_passages",
    )
    :already_voted => error.conflict("you have already voted on this case", code: "already_voted")
  }
}

// ## Screening

data NewNotice is Json { passages: List<Int>, message: Statement }

fn notify(
  caller: SignedIn<Text>,
  request: Request,
  course: Str,
  id: Str,
  new: NewNotice,
) -> Response {
  database.write(request, caller, (state, tx) => {
    notice = Notice {
      passages: new.passages.sorted(),
      message: new.message,
      screener: tx.user_id,
      sent_at: tx.now,
    }

    advance(edit state, tx, course, id, :screen, case => case.notify(notice))
  })
}

data NewDismissal is Json { reason: Statement }

fn dismiss(
  caller: SignedIn<Text>,
  request: Request,
  course: Str,
  id: Str,
  new: NewDismissal,
) -> Response {
  database.write(request, caller, (state, tx) => {
    dismissal = Dismissal { reason: new.reason, screener: tx.user_id, at: tx.now }
    advance(edit state, tx, course, id, :screen, case => case.dismiss(dismissal))
  })
}
