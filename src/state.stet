// The stored data, and the rules that every change to it has to follow.
import server/members { Members }
import server/private_rows { Private, Reader }
import server/saved_state { Tx }
import server/store
import ./evidence { Evidence, WorkNumber }
import ./hearing { Ballot, Case, Notice, Reply, Round }
import ./policy { Policy }
import ./words { Splitting }

// The role that server/members gives the provider's administrators.
pub const admin_role = 1

pub type Title = Text where not it.is_blank() and it.size <= 200, "must have 1 to 200 bytes"

pub data Course { title: Title }

pub type Role = instructor | student | screener | panelist

// A person's place in a course. It's kept after they leave, so that they can't come back in another
// role and, say, judge the case that they screened.
pub data Seat { name: Text, role: Role, is_active: Bool = true }

// A student who has left can still defend themselves.
pub fn Seat.has_access(self) -> Bool { @is_active or @role == :student }

pub data SeatIndexes { member: store.Index<Text> }

pub SeatIndexes is store.Indexes<(Text, Text), Seat> {
  fn add_keys(edit self, key: (Text, Text), _seat: Seat) {
    (_, member) = key
    @member.add(member)
  }
}

pub type Phase = open | closed | scanned

pub data Assignment {
  title: Title,
  policy: Policy,
  phase: Phase = :open,
  scanned_with: Splitting = :first,
}

// How its submissions and materials are split into words.
pub fn Assignment.splitting(self) -> Splitting {
  if @phase == :scanned { @scanned_with } else { words.latest }
}

// A course's id and an assignment's.
pub type AssignmentKey = (Text, Text)

// The earlier assignments whose submissions an assignment's are compared with.
pub data EarlierList { assignments: List<AssignmentKey> }

pub data EarlierListIndexes { listed: store.Index<AssignmentKey> }

pub EarlierListIndexes is store.Indexes<AssignmentKey, Private<EarlierList>> {
  fn add_keys(edit self, _key: AssignmentKey, stored: Private<EarlierList>) {
    for key in stored.read_for_index(@listed).assignments { @listed.add(key) }
  }
}

// Text that the instructor gave the students, such as the question or a template.
pub data Material { title: Title, text: Text }

// The member ids of each team that may work together. Nobody is in two.
pub data Teams { members: List<List<Text>> }

pub spec fn Teams.are_mates(self, one: Text, other: Text) -> Bool {
  any team in @members { team.has(one) and team.has(other) }
}

pub spec fn Teams.has_nobody_in_two(self) -> Bool {
  every i, team in @members {
    every j, other in @members {
      every member in team { i == j or not other.has(member) }
    }
  }
}

spec fn Teams.has_all_mates_of(self, earlier: Teams) -> Bool {
  every team in earlier.members {
    every one in team {
      every other in team { @are_mates(one, other) }
    }
  }
}

// Says which team each student is in.
pub fn Teams.numbers(self) -> Map<Text, Int> {
  claim every member, number in result { @members.get(number) is some(team) and team.has(member) }

  claim every team in @members {
    every member in team { result.has(member) }
  }

  var team_of = Map<Text, Int>()
  for number, team in @members {
    for member in team { team_of[member] = number }
  }

  team_of
}

// Whether every two students who were in a team of `earlier` are in the same one of these.
pub fn Teams.keep_together(self, earlier: Teams) -> Bool {
  claim if result { @has_all_mates_of(earlier) }
  claim if @has_nobody_in_two() and @has_all_mates_of(earlier) { result }

  team_of = @numbers()
  earlier.members.all(team => {
    team.all(member => team_of.has(member) and team_of.get(member) == team_of.get(team[0]))
  })
}

pub data Submission { student: Text, handed_in_at: Moment, text: Text }

pub type WorkKey = (Text, Text, WorkNumber)

pub data SubmissionIndexes { student: store.Index<(Text, Text, Text)> }

pub SubmissionIndexes is store.Indexes<WorkKey, Private<Submission>> {
  fn add_keys(edit self, key: WorkKey, stored: Private<Submission>) {
    (course, assignment, _) = key
    @student.add_unique((course, assignment, stored.read_for_index(@student).student))
  }
}

// A case and the submission that it's about. Cases that the scan found related have the same
// `group`, which never changes. If a fair scan splits that, `subgroup` is the part that a case
// has moved to. Each is the number of its earliest work.
//
// `late_sources` lists the work that a fair scan has ever added to the case's sources. That may
// be outside the group, and have no case of its own. `earlier_sources` lists the work of earlier
// assignments that the scan gave as its sources, whatever a fair scan has left of them.
//
// `was_reported` says that the instructors could see the case before some fair scan changed it.
// `kept_aliases` is what `aliased` returned just after the latest one did.
//
// A stored file is as of the case's last step. `State.up_to_date` applies any fair scan since then.
pub data CaseFile {
  assignment: Text,
  work: WorkNumber,
  group: WorkNumber,
  case: Case,
  subgroup: WorkNumber? = none,
  late_sources: List<WorkNumber> = [],
  earlier_sources: List<WorkNumber> = [],
  was_reported: Bool = false,
  kept_aliases: List<WorkNumber> = [],
}

pub fn CaseFile.current_group(self) -> WorkNumber { @subgroup else @group }

// Whether the course's instructors can see the case. They may have acted on a final finding, so
// they also get to see what becomes of it.
pub fn CaseFile.is_reported(self, now: Moment) -> Bool {
  @was_reported or (@case.stage(now) == :final and not @case.upheld().is_empty())
}

// So a fair scan that asks whether they can see a case now learns whether they ever could.
pub proof fn time_hides_no_case(file: CaseFile, earlier: Moment, later: Moment) {
  require earlier <= later
  claim if file.is_reported(earlier) { file.is_reported(later) }
}

// The work that the student knows as "Student 1" and so on, whether or not it's still a source.
// Only a fair scan changes the sources, so the aliases given since the last one follow from the
// case's record.
pub fn CaseFile.aliased(self) -> List<WorkNumber> {
  @case.evidence.sources_after(@kept_aliases, @case.shown_in_turn())
}

// The parts of a case's file that a fair scan changes, as the latest left them. They have a row
// of their own because one request revises every case at once, and a case's reply and ballots may
// take 6 MB.
pub data Revision {
  evidence: Evidence,
  subgroup: WorkNumber?,
  late_sources: List<WorkNumber>,
  was_reported: Bool = false,
  kept_aliases: List<WorkNumber> = [],
}

pub data CaseIndexes {
  work: store.Index<WorkKey>,
  student: store.Index<(Text, Text)>,
  group: store.Index<WorkKey>,
}

pub CaseIndexes is store.Indexes<(Text, Text), Private<CaseFile>> {
  fn add_keys(edit self, key: (Text, Text), stored: Private<CaseFile>) {
    (course, _) = key
    file = stored.read_for_index(@work)
    @work.add_unique((course, file.assignment, file.work))
    @student.add((course, file.case.student))
    @group.add((course, file.assignment, file.group))
  }
}

// A `Private` row belongs to its course, and can only be read through access.stet.
pub type State {
  pub courses: store.Table<Text, Course> = store.Table(),
  // By course and member.
  pub seats: store.Table<(Text, Text), Seat, store.InMemory, SeatIndexes> = store.Table(),
  // These are by course and assignment, and then by their own id if an assignment has several.
  pub assignments: store.Table<(Text, Text), Private<Assignment>> = store.Table(),
  pub materials: store.Table<(Text, Text, Text), Private<Material>> = store.Table(),
  pub teams: store.Table<(Text, Text), Private<Teams>> = store.Table(),
  pub earlier_lists: store.Table<AssignmentKey, Private<EarlierList>, store.InMemory, EarlierListIndexes> =
    store.Table(),
  pub submissions: store.Table<WorkKey, Private<Submission>, store.InMemory, SubmissionIndexes> =
    store.Table(),
  // By course and id.
  pub cases: store.Table<(Text, Text), Private<CaseFile>, store.InMemory, CaseIndexes> =
    store.Table(),
  // By the submission that the case is about.
  pub revisions: store.Table<WorkKey, Private<Revision>> = store.Table(),
}

pub State is store.Tables

pub const database = saved_state.Database<State>.new()

// Returns the member id and the seat of the person in `course` who has this account name.
pub fn State.seat_named(self, accounts: Members, course: Str, name: Str) -> (Text, Seat)? {
  member = try accounts.by_name(name)
  (member.id, try @seats.get((course, member.id)))
}

pub fn State.name_of(self, course: Str, member: Str) -> Text {
  @seats.get((course, member))?.name else panic("a seat is never removed")
}

pub fn State.work_of(self, course: Str, assignment: Str, student: Str) -> Private<Submission>? {
  (_, stored) = try @submissions.find(it => it.student, (course, assignment, student))
  stored
}

// The earlier assignments that this one of the reader's course lists, in order.
pub fn State.listed_by(self, assignment: Str, reader: Reader) -> List<AssignmentKey> {
  stored = @earlier_lists.get((reader.owner, assignment)) else return []
  stored.read(reader)?.assignments else panic("a list belongs to its course")
}

// The assignments that list this one.
pub fn State.listers_of(self, key: AssignmentKey) -> List<AssignmentKey> {
  @earlier_lists.all_with_key(it => it.listed, key).keys()
}

// Returns a stored case's file with its revision applied, if it has one.
pub fn State.up_to_date(self, take file: CaseFile, reader: Reader) -> CaseFile {
  claim result.case.evidence
    == (@revisions.row((reader.owner, file.assignment, file.work))?.read(reader)?.evidence
      else file.case.evidence)

  stored = @revisions.get((reader.owner, file.assignment, file.work)) else return file
  revision = stored.read(reader) else panic("a revision belongs to its course")
  file.case.discount(revision.evidence)
  CaseFile {
    ..file,
    subgroup: revision.subgroup,
    late_sources: revision.late_sources,
    was_reported: revision.was_reported,
    kept_aliases: revision.kept_aliases,
  }
}

// Returns the case about this submission, up to date.
pub fn State.case_about(self, key: WorkKey, reader: Reader) -> CaseFile? {
  (_, stored) = try @cases.find(it => it.work, key)
  @up_to_date(try stored.read(reader), reader)
}

fn State.phase_of(self, course: Str, assignment: Str) -> Phase? {
  @assignments.get((course, assignment))?.read(private_rows.read_as(course))?.phase
}

fn State.acts_as(self, course: Str, member: Str, role: Role) -> Bool {
  @seats.get((course, member)) is some(seat) and seat.is_active and seat.role == role
}

pub State is saved_state.Stored {
  keeps_members = true

  fn rules(before: State, after: State, edit tx: Tx) {
    // A new table won't compile until it's listed here.
    State {
      courses,
      seats,
      assignments,
      materials,
      teams,
      earlier_lists,
      submissions,
      cases,
      revisions,
    } = after

    is_admin = tx.role >= admin_role
    by_admin = courses.all_changes(before.courses, (_, _, _) => is_admin)
      and seats.all_changes(before.seats, (_, _, _) => is_admin)
    kept_by_admin = tx.keeps_rule("only an administrator sets up a course", by_admin)
    proved require kept_by_admin

    same_role =
      seats.all_changes(before.seats, (_, was, now) => was is none or was?.role == now?.role)
    kept_same_role = tx.keeps_rule("a person keeps one role in a course for good", same_role)
    proved require kept_same_role

    by_instructor = assignments.all_changes(
      before.assignments,
      ((course, _), _, _) => before.acts_as(course, tx.user_id, :instructor),
    )
      and materials.all_changes(
        before.materials,
        ((course, _, _), _, _) => before.acts_as(course, tx.user_id, :instructor),
      )
      and teams.all_changes(
        before.teams,
        ((course, _), _, _) => before.acts_as(course, tx.user_id, :instructor),
      )
      and earlier_lists.all_changes(
        before.earlier_lists,
        ((course, _), _, _) => before.acts_as(course, tx.user_id, :instructor),
      )
    kept_by_instructor = tx.keeps_rule("only a course's instructor sets its work", by_instructor)
    proved require kept_by_instructor

    // A fair scan has to have the same work, words and shortest match as the first.
    moves_on = assignments.all_changes(before.assignments, ((course, _), was, now) => {
      reader = private_rows.read_as(course)
      assignment = now?.read(reader) else return false
      earlier = was?.read(reader) else return true
      assignment.policy == earlier.policy
        and assignment.splitting() == earlier.splitting()
        and Int(assignment.phase) >= Int(earlier.phase)
    })

    kept_moves_on =
      tx.keeps_rule("an assignment keeps its policy, and never goes back a phase", moves_on)
    proved require kept_moves_on

    only_grow = teams.all_changes(before.teams, ((course, id), was, now) => {
      phase = before.phase_of(course, id) else return false
      if phase != :scanned { return true }
      reader = private_rows.read_as(course)
      later = now?.read(reader) else return false
      earlier = was?.read(reader) else return true
      later.keep_together(earlier)
    })

    kept_only_grow = tx.keeps_rule("no team is split after the scan", only_grow)
    proved require kept_only_grow

    lists_own_work = earlier_lists.all_changes(before.earlier_lists, ((course, id), _, now) => {
      list = now?.read(private_rows.read_as(course)) else return false
      before.phase_of(course, id) is some(:open | :closed) and list.assignments.all(key => {
        before.acts_as(key.0, tx.user_id, :instructor) and before.phase_of(key.0, key.1) == :scanned
      })
    })

    kept_lists_own_work = tx.keeps_rule(
      "an instructor lists scanned assignments that they teach, until the scan",
      lists_own_work,
    )
    proved require kept_lists_own_work

    only_added = materials.all_old_rows(before.materials, _ => false)
    kept_only_added = tx.keeps_rule("supplied material is never taken back", only_added)
    proved require kept_only_added

    handed_in_once = submissions.all_changes(before.submissions, ((course, id, _), was, now) => {
      reader = private_rows.read_as(course)
      was is none
        and now?.read(reader)?.student == tx.user_id
        and before.acts_as(course, tx.user_id, :student)
        and before.phase_of(course, id) == :open
    })

    kept_handed_in_once = tx.keeps_rule(
      "a student hands in their own work in time, and it never changes",
      handed_in_once,
    )
    proved require kept_handed_in_once

    // The next three rules are checked on every change, but aren't proved.
    begins_blank = cases.all_changes(before.cases, ((course, _), was, now) => {
      if was is not none { return true }
      file = now?.read(private_rows.read_as(course)) else return false
      before.phase_of(course, file.assignment) == :closed
        and file.case == Case(file.case.student, file.case.policy, file.case.evidence)
        and not file.was_reported
        and file.kept_aliases.is_empty()
    })

    tx.guard_rule("a case begins at the scan, with nothing on its record", begins_blank)

    by_right_person = cases.all_changes(before.cases, ((course, _), was, now) => {
      reader = private_rows.read_as(course)
      file = now?.read(reader) else return false
      stored = was?.read(reader) else return before.acts_as(course, tx.user_id, :instructor)
      earlier = before.up_to_date(stored, reader)
      seat = before.seats.get((course, tx.user_id)) else return false
      (earlier.assignment, earlier.work, earlier.group) == (file.assignment, file.work, file.group)
        and (earlier.subgroup, earlier.late_sources) == (file.subgroup, file.late_sources)
        and earlier.earlier_sources == file.earlier_sources
        and (earlier.was_reported, earlier.kept_aliases) == (file.was_reported, file.kept_aliases)
        and begins_with(file.aliased(), earlier.aliased())
        and is_own_step(earlier.case, file.case, seat, tx)
    })

    tx.guard_rule("each step of a case is taken by the right person", by_right_person)

    only_takes_away = revisions.all_changes(before.revisions, (key, _, now) => {
      (course, id, _) = key
      reader = private_rows.read_as(course)
      revision = now?.read(reader) else return false
      earlier = before.case_about(key, reader) else return false
      (before.acts_as(course, tx.user_id, :instructor)
          or changes_material_or_teams(before, after, before.listed_by(id, reader)))
        and revision.evidence.only_discounts(earlier.case.evidence)
        and (earlier.subgroup == revision.subgroup
          or only_splits(before, earlier, revision.subgroup else earlier.group, reader))
        and begins_with(revision.late_sources, earlier.late_sources)
        and begins_with(revision.kept_aliases, earlier.aliased())
        and revision.was_reported == earlier.is_reported(tx.now)
    })

    tx.guard_rule(
      "an instructor's revision only discounts words and splits groups, and forgets nothing",
      only_takes_away,
    )

    // Otherwise, enough long replies and ballots would make the change too large to save.
    leaves_records = (materials.all_changes(before.materials, (_, _, _) => false)
        and teams.all_changes(before.teams, (_, _, _) => false))
      or cases.all_changes(before.cases, (_, _, _) => false)
    kept_leaves_records =
      tx.keeps_rule("material or a team rewrites no case's record", leaves_records)
    proved require kept_leaves_records
  }
}

// Whether a change only adds to a case's record, and only what's this person's to add.
fn is_own_step(was: Case, now: Case, seat: Seat, tx: Tx) -> Bool {
  is_screener = seat.is_active and seat.role == :screener
  is_panelist = seat.is_active and seat.role == :panelist
  is_student = tx.user_id == was.student
  is_addition = is_screener and adds_to_notice(was, now)
  (was.student, was.policy) == (now.student, now.policy)
    and was.evidence == now.evidence
    and (is_addition or was.earlier_rounds == now.earlier_rounds)
    and (is_addition
      or is_kept_or_added(was.opened_at, now.opened_at, at => is_student and at == tx.now))
    and (was.reply == now.reply or (is_student and adds_answers(was.reply, now.reply, tx)))
    and is_kept_or_added(was.appeal, now.appeal, appeal => is_student and appeal.sent_at == tx.now)
    and (was.ballots == now.ballots
      or (is_panelist and adds_own_ballot(was.ballots, now.ballots, tx)))
    and (was.appeal_ballots == now.appeal_ballots
      or (is_panelist and adds_own_ballot(was.appeal_ballots, now.appeal_ballots, tx)))
    and (is_addition
      or is_kept_or_added(
        was.notice,
        now.notice,
        notice => is_screener and notice.screener == tx.user_id,
      ))
    and is_kept_or_added(
      was.dismissal,
      now.dismissal,
      ending => is_screener and ending.screener == tx.user_id,
    )
}

// Whether a notice gains passages and loses nothing, before any ballot, and is left to be opened.
// If it had been opened, that's kept as a round.
fn adds_to_notice(was: Case, now: Case) -> Bool {
  earlier = was.notice else return false
  later = now.notice else return false
  var rounds = copy was.earlier_rounds
  if was.opened_at is some(opened_at) {
    rounds.push(Round { shown: earlier.passages, opened_at, replied_at: was.reply?.sent_at })
  }

  later == Notice { ..earlier, passages: later.passages }
    and earlier.passages.all(id => later.passages.has(id))
    and later.passages.size > earlier.passages.size
    and was.ballots.is_empty()
    and now.opened_at is none
    and now.earlier_rounds == rounds
}

fn adds_answers(was: Reply?, now: Reply?, tx: Tx) -> Bool {
  later = now else return false
  if later.sent_at != tx.now { return false }
  earlier = was else return true
  later.answers.size > earlier.answers.size
    and later.answers.first_items(earlier.answers.size) == earlier.answers[..]
}

// Whether a change gives any of these assignments material or other teams.
fn changes_material_or_teams(before: State, after: State, keys: [AssignmentKey]) -> Bool {
  not after.materials.all_changes(before.materials, (key, _, _) => not keys.has((key.0, key.1)))
    or not after.teams.all_changes(before.teams, (key, _, _) => not keys.has(key))
}

// Whether a case's new group is led by a case that it was already grouped with.
fn only_splits(before: State, was: CaseFile, leader: WorkNumber, reader: Reader) -> Bool {
  before.case_about((reader.owner, was.assignment, leader), reader)?.current_group()
    == was.current_group()
}

fn begins_with(all: [WorkNumber], first: [WorkNumber]) -> Bool {
  all.first_items(first.size) == first
}

fn adds_own_ballot(was: [Ballot], now: [Ballot], tx: Tx) -> Bool {
  added = now.last() else return false
  now[..now.size - 1] == was and added.panelist == tx.user_id and added.cast_at == tx.now
}

fn is_kept_or_added<T: Equal>(was: T?, now: T?, may_add: fn(T) -> Bool) -> Bool {
  was == now or (was is none and now is some(added) and may_add(added))
}
