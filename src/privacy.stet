// Proves that what a student is sent about a case, including a refusal, doesn't depend on another
// student's name, case or submission, in any course, or on which earlier assignments were listed.
// Nothing calls this code.
//
// It doesn't cover the other routes, such as the list of cases, which are only tested.
// Nor does it cover how long a reply takes, or what a new scan would find.
import error
import server/http { SignedIn }
import server/private_rows { Private }
import server/saved_state { Tx }
import ./access { Action }
import ./case_view { CaseView }
import ./cases
import ./evidence { WorkNumber }
import ./hearing { Appeal, Ballot, Case, Dismissal, Notice, Reply }
import ./state { CaseFile, EarlierList, Revision, Seat, State, Submission }

// A row of a course that's someone else's. Comparing the state before and after one is written
// covers adding, replacing and removing it.
pub type Secret =
  | seat(member: Text, seat: Seat)
  | case(id: Text, file: CaseFile)
  | submission(assignment: Text, work: WorkNumber, submission: Submission)
  | revision(assignment: Text, work: WorkNumber, revision: Revision)
  | earlier_list(assignment: Text, list: EarlierList)

// Writes the secret, and returns true, unless it or the row that it replaces is the student's own.
fn plant(edit state: State, course: Text, student: Text, secret: Secret) -> Bool {
  reader = private_rows.read_as(course)
  match secret {
    :seat(member, seat) => {
      if member == student { return false }
      state.seats.put((course, member), seat)
    }
    :case(id, file) => {
      was = state.cases.get((course, id))?.read(reader)?.case.student
      if file.case.student == student or was == student { return false }
      state.cases.put((course, id), Private(course, file))
    }
    :submission(assignment, work, submission) => {
      was = state.submissions.get((course, assignment, work))?.read(reader)?.student
      if submission.student == student or was == student { return false }
      state.submissions.put((course, assignment, work), Private(course, submission))
    }
    :revision(assignment, work, revision) => {
      (_, stored) = state.cases.find(it => it.work, (course, assignment, work)) else return false
      if stored.read(reader)?.case.student == student { return false }
      state.revisions.put((course, assignment, work), Private(course, revision))
    }
    :earlier_list(assignment, list) =>
      state.earlier_lists.put((course, assignment), Private(course, list))
  }

  true
}

type Outcome<T> = replied(T) | refused(error.Error)

fn is_student(state: State, course: Text, member: Text) -> Bool {
  state.seats.get((course, member))?.role == :student
}

fn view_outcome(
  state: State,
  caller: SignedIn<Text>,
  course: Text,
  id: Text,
  now: Moment,
) -> Outcome<CaseView> {
  :replied(cases.shown_to(state, caller, course, id, now) catch refusal {
    return :refused(refusal)
  })
}

pub fn secret_changes_no_view(
  edit state: State,
  caller: SignedIn<Text>,
  course: Text,
  id: Text,
  now: Moment,
  secret_course: Text,
  secret: Secret,
) -> ProofOnly<Bool> fails nothing {
  claim result

  if not is_student(state, course, caller.id) { return proof_only(true) }
  before = view_outcome(state, caller, course, id, now)
  if not plant(edit state, secret_course, caller.id, secret) { return proof_only(true) }
  after = view_outcome(state, caller, course, id, now)
  proof_only(identical(before, after))
}

// Every step of a case, as cases.stet's routes take it. Add a case for each new one.
pub type Step =
  | open
  | answer(Reply)
  | appeal(Appeal)
  | notify(Notice)
  | add_passages(List<Int>)
  | dismiss(Dismissal)
  | vote(Ballot)

fn Step.apply(self, edit case: Case, now: Moment) {
  match self {
    :open => case.open(now)
    :answer(reply) => case.answer(reply)
    :appeal(appeal) => case.lodge(appeal)
    :notify(notice) => case.notify(notice)
    :add_passages(ids) => case.add_passages(ids, now)
    :dismiss(dismissal) => case.dismiss(dismissal)
    :vote(ballot) => case.vote(ballot)
  }
}

fn step_outcome(
  state: State,
  tx: Tx,
  course: Text,
  id: Text,
  action: Action,
  told: Text,
  step: Step,
) -> Outcome<(CaseFile, CaseView)> {
  :replied(
    cases.after_step(
      state,
      tx,
      course,
      id,
      action,
      told,
      case => step.apply(edit case, tx.now),
    ) catch refusal {
      return :refused(refusal)
    }
  )
}

pub fn secret_changes_no_step(
  edit state: State,
  tx: Tx,
  course: Text,
  id: Text,
  action: Action,
  told: Text,
  step: Step,
  secret_course: Text,
  secret: Secret,
) -> ProofOnly<Bool> fails nothing {
  claim result

  if not is_student(state, course, tx.user_id) { return proof_only(true) }
  before = step_outcome(state, tx, course, id, action, told, step)
  if not plant(edit state, secret_course, tx.user_id, secret) { return proof_only(true) }
  after = step_outcome(state, tx, course, id, action, told, step)
  proof_only(identical(before, after))
}
