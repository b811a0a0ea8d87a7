// Who may do what in a course. Handlers look inside rows only through these functions.
part scope

import error
import server/http
import server/private_rows { Private, Reader }
import server/saved_state { Tx }
import ./evidence { WorkNumber }
import ./hearing { Case }
import ./matching { Suspect }
import ./state {
  Assignment, AssignmentKey, CaseFile, Material, Revision, Role, State, Submission, Teams, WorkKey,
}
import ./words { Splitting }

// Who is asking. The fields are private, so that handlers can't test a role or read a row
// themselves.
pub check Viewer { reader: Reader, id: Text, role: Role, is_active: Bool }

// Someone who isn't in the course gets 404, as if it didn't exist.
fn admit(state: State, member: Str, course: Str) -> Viewer {
  claim if succeeds { result.id == member and result.reader.owner == course }
  claim if succeeds { state.seats.row((course, member))?.role == result.role }

  seat = error.found(state.seats.get((course, member)))
  if not seat.has_access() { fail error.not_found() }
  Viewer {
    reader: private_rows.read_as(course),
    id: member,
    role: seat.role,
    is_active: seat.is_active,
  }
}

pub fn viewer_for(state: State, caller: http.SignedIn<Text>, course: Str) -> Viewer {
  admit(state, caller.id, course)
}

pub fn writer_for(state: State, tx: Tx, course: Str) -> Viewer { admit(state, tx.user_id, course) }

pub fn Viewer.course(self) -> Str { @reader.owner }

pub type Action =
  | see_assignments
  | set_work
  | see_set_up
  | hand_in
  | see_all_work
  | screen
  | defend
  | vote

table may(role: Role, action: Action) -> Bool {
  _                        | :see_assignments             => true
  :instructor              | :set_work                    => true
  :instructor or :screener | :see_set_up or :see_all_work => true
  :screener                | :screen                      => true
  :panelist                | :vote                        => true
  :student                 | :hand_in or :defend          => true
  _                        | _                            => false
}

pub fn Viewer.may(self, action: Action) -> Bool {
  may(@role, action) and (@is_active or action == :defend)
}

pub fn Viewer.permit(self, action: Action) {
  if not @may(action) {
    fail error.forbidden("your role can't do that", code: "not_allowed")
  }
}

// ## Assignments

pub fn read_assignment(viewer: Viewer, stored: Private<Assignment>) -> Assignment? {
  stored.read(viewer.reader)
}

pub fn assignment(state: State, viewer: Viewer, id: Str, action: Action) -> Assignment {
  viewer.permit(action)
  stored = error.found(state.assignments.get((viewer.course(), id)))
  error.found(read_assignment(viewer, stored))
}

// To anyone but its instructor, it's as if the assignment didn't exist.
pub fn taught_assignment(state: State, viewer: Viewer, id: Str) -> Assignment {
  if not viewer.may(:set_work) { fail error.not_found() }
  assignment(state, viewer, id, :set_work)
}

pub fn earlier_list(state: State, viewer: Viewer, id: Str) -> List<AssignmentKey> {
  _ = assignment(state, viewer, id, :see_set_up)
  state.listed_by(id, viewer.reader)
}

// The assignment has to exist.
pub fn splitting(state: State, viewer: Viewer, assignment_id: Str) -> Splitting {
  state.assignments.get((viewer.course(), assignment_id))?.read(viewer.reader)?.splitting()
    else panic("an assignment is never removed")
}

pub fn read_material(viewer: Viewer, stored: Private<Material>) -> Material? {
  if may(viewer.role, :see_set_up) { stored.read(viewer.reader) } else { none }
}

pub fn teams(state: State, viewer: Viewer, assignment_id: Str) -> Teams {
  viewer.permit(:see_set_up)
  stored_teams(state, viewer.reader, assignment_id)
}

fn stored_teams(state: State, reader: Reader, assignment_id: Str) -> Teams {
  stored = state.teams.get((reader.owner, assignment_id)) else return Teams { members: [] }
  stored.read(reader) else panic("teams belong to their course")
}

// ## Submissions

pub fn read_submission(viewer: Viewer, stored: Private<Submission>) -> read Submission? {
  claim if result is some(work) and viewer.role == :student { work.student == viewer.id }

  work = try stored.read(viewer.reader)
  if may(viewer.role, :see_all_work) or work.student == viewer.id { work } else { none }
}

pub spec fn stored_work(
  state: State,
  viewer: Viewer,
  assignment_id: Text,
  number: Int,
) -> Submission? {
  (try state.submissions.row((viewer.reader.owner, assignment_id, try WorkNumber.of(number)))).read(
    viewer.reader
  )
}

// ## Cases

// Returns none if the viewer may not see this case now.
pub fn read_case(
  state: State,
  viewer: Viewer,
  stored: Private<CaseFile>,
  now: Moment,
) -> CaseFile? {
  claim if result is some(file) and viewer.role == :student { file.case.student == viewer.id }

  file = state.up_to_date(try stored.read(viewer.reader), viewer.reader)
  may_see = match viewer.role {
    :screener => true
    :student => file.case.student == viewer.id and file.case.notice is not none
    :panelist => file.case.stage(now) is :hearing | :ruled | :appeal | :final
    :instructor => file.is_reported(now)
  }

  if may_see { file } else { none }
}

pub fn Viewer.has_voted(self, case: Case) -> Bool { case.has_voted(@id) }

// A student's list is of their own cases, so that it takes no longer when others have some.
pub fn Viewer.only_cases_of(self) -> Text? {
  if @role == :student { @id } else { none }
}

pub fn case_file(state: State, viewer: Viewer, id: Str, now: Moment) -> CaseFile {
  // Nobody sees a case, or takes a step of it, as it was before the last fair scan.
  claim if succeeds {
    state.cases.row((viewer.course(), id))?.read(viewer.reader) is some(stored)
      and identical(result, state.up_to_date(stored, viewer.reader))
  }

  stored = error.found(state.cases.get((viewer.course(), id)))
  error.found(read_case(state, viewer, stored, now))
}

// The ids of the passages that someone who may see this case is shown.
pub fn visible_passages(viewer: Viewer, case: Case) -> List<Int> {
  // The student and the panel see the same passages, which are the notice's.
  claim if viewer.role != :screener and case.opened_at is not none and case.notice is some(notice) {
    result == notice.passages
  }

  // Until the student opens the notice, they see no more than when they last did.
  claim if viewer.role != :screener and case.opened_at is none {
    result == (case.earlier_rounds.last()?.shown else [])
  }

  claim every id in case.upheld() { result.has(id) }

  if viewer.role != :screener { return case.shown() }
  all = List.filled_by(case.evidence.passages.size, id => id)
  prove every id in 0..all.size { all[id] == id and all.has(id) }
  all
}

// The submission that a case is about, to quote its passages from.
pub fn case_text(state: State, viewer: Viewer, file: CaseFile) -> Text {
  claim result == stored_work(state, viewer, file.assignment, file.work)?.text

  key = (copy viewer.course(), file.assignment, file.work)
  work = state.submissions.get(key)?.read(viewer.reader) else panic("a case's submission is kept")
  if work.student != file.case.student { panic("a case is about its student's own work") }
  work.text
}

// Whose work each of a case's sources and aliases is, or none if that's hidden from the viewer.
pub fn source_origins(state: State, viewer: Viewer, file: CaseFile) -> Map<WorkNumber, Origin>? {
  claim (result is none) == (viewer.role == :student)

  if viewer.role == :student { return none }
  scope = scope_of(state, viewer.course(), file.assignment)
  var works = file.case.evidence.sources()
  works.extend(file.kept_aliases)
  Map.of(works.keys(), work => (work, scope.origin(state, work)))
}

// The names of the other students whom staff may have seen with this case. Those are the group that
// the scan gave it, even if that has split since, the earlier sources that the scan gave that
// group, and the sources that a fair scan gave the case.
pub fn related_names(state: State, viewer: Viewer, file: CaseFile) -> List<Text> {
  claim if viewer.role == :student { fails }

  if not viewer.may(:screen) { viewer.permit(:vote) }
  group_and_sources(state, viewer, file)
}

fn group_and_sources(state: State, viewer: Viewer, file: CaseFile) -> List<Text> {
  var others = Set<Text>(), sources = Set.of(file.late_sources)
  for row in state.cases.all_with_key(
    it => it.group,
    (viewer.course(), file.assignment, file.group),
  ) {
    stored = row.value()
    related = stored.read(viewer.reader) else panic("a case belongs to its course")
    student = related.case.student
    if student != file.case.student { _ = others.add(state.name_of(viewer.course(), student)) }
    sources.extend(related.earlier_sources)
  }

  // The student's own earlier work may be a source for someone else in the group.
  scope = scope_of(state, viewer.course(), file.assignment)
  for work in sources {
    origin = scope.origin(state, work)
    if origin.student != file.case.student { _ = others.add(origin.name) }
  }

  others.keys()
}
