// The stored data. rules.stet has the rules that every change to it has to follow.
part rules

import server/members { Members }
import server/private_rows { Private, Reader }
import server/saved_state { Tx }
import server/store
import ./aliases
import ./evidence { Evidence, WorkNumber }
import ./hearing { Ballot, Case, Notice, Reply, Round }
import ./policy { Policy }
import ./words { Splitting }

// The role that server/members gives the provider's administrators.
pub const admin_role = 1

pub type Title = Text where not it.is_blank() and it.size <= 200, "must have 1 to 200 bytes"

pub data Course { title: Title }

pub type Role = instructor | student | screener | panelist

// A person's place in a course. It's kept after they leave, so that they can't come back in another
// role and, say, judge the case that they screened.
pub data Seat { name: Text, role: Role, is_active: Bool = true }

// A student who has left can still defend themselves.
pub fn Seat.has_access(self) -> Bool { @is_active or @role == :student }

pub data SeatIndexes { member: store.Index<Text> }

pub SeatIndexes is store.Indexes<(Text, Text), Seat> {
  fn add_keys(edit self, key: (Text, Text), _seat: Seat) {
    (_, member) = key
    @member.add(member)
  }
}

pub type Phase = open | closed | scanned

pub data Assignment {
  title: Title,
  policy: Policy,
  phase: Phase = :open,
  scanned_with: Splitting = :first,
}

// How its submissions and materials are split into words.
pub fn Assignment.splitting(self) -> Splitting {
  if @phase == :scanned { @scanned_with } else { words.latest }
}

// A course's id and an assignment's.
pub type AssignmentKey = (Text, Text)

// The earlier assignments whose submissions an assignment's are compared with.
pub data EarlierList { assignments: List<AssignmentKey> }

pub data EarlierListIndexes { listed: store.Index<AssignmentKey> }

pub EarlierListIndexes is store.Indexes<AssignmentKey, Private<EarlierList>> {
  fn add_keys(edit self, _key: AssignmentKey, stored: Private<EarlierList>) {
    for key in stored.read_for_index(@listed).assignments { @listed.add(key) }
  }
}

// Text that the instructor gave the students, such as the question or a template.
pub data Material { title: Title, text: Text }

// The member ids of each team that may work together. Nobody is in two.
pub data Teams { members: List<List<Text>> }

pub spec fn Teams.are_mates(self, one: Text, other: Text) -> Bool {
  any team in @members { team.has(one) and team.has(other) }
}

pub spec fn Teams.has_nobody_in_two(self) -> Bool {
  every i, team in @members {
    every j, other in @members {
      every member in team { i == j or not other.has(member) }
    }
  }
}

spec fn Teams.has_all_mates_of(self, others: Teams) -> Bool {
  every team in others.members {
    every one in team {
      every other in team { @are_mates(one, other) }
    }
  }
}

// Says which team each student is in.
pub fn Teams.numbers(self) -> Map<Text, Int> {
  claim every member, number in result { @members.get(number) is some(team) and team.has(member) }

  claim every team in @members {
    every member in team { result.has(member) }
  }

  var team_of = Map<Text, Int>()
  for number, team in @members {
    for member in team { team_of[member] = number }
  }

  team_of
}

// Whether every two students who were in a team of `others` are in the same one of these.
fn Teams.keep_together(self, others: Teams) -> Bool {
  claim if result { @has_all_mates_of(others) }
  claim if @has_nobody_in_two() and @has_all_mates_of(others) { result }

  team_of = @numbers()
  others.members.all(team => {
    team.all(member => team_of.has(member) and team_of.get(member) == team_of.get(team[0]))
  })
}

// Whether these part two students who are together in `recorded`.
pub fn Teams.split_a_team_of(self, recorded: Teams) -> Bool { not @keep_together(recorded) }

// Whether these bring together two students who aren't together in `recorded`.
pub fn Teams.add_teammates_to(self, recorded: Teams) -> Bool { not recorded.keep_together(self) }

pub data Submission { student: Text, handed_in_at: Moment, text: Text }

pub type WorkKey = (Text, Text, WorkNumber)

pub data SubmissionIndexes { student: store.Index<(Text, Text, Text)> }

pub SubmissionIndexes is store.Indexes<WorkKey, Private<Submission>> {
  fn add_keys(edit self, key: WorkKey, stored: Private<Submission>) {
    (course, assignment, _) = key
    @student.add_unique((course, assignment, stored.read_for_index(@student).student))
  }
}

// A case and the submission that it's about. Cases that the scan found related have the same
// `group`, which never changes. If a fair scan splits that, `subgroup` is the part that a case
// has moved to. Each is the number of its earliest work.
//
// `late_sources` lists the work that a fair scan has ever added to the case's sources. That may
// be outside the group, and have no case of its own. `earlier_sources` lists the work of earlier
// assignments that the scan gave as its sources, whatever a fair scan has left of them.
//
// `was_reported` says that the instructors could see the case before some fair scan changed it.
// `kept_aliases` is the work that had an alias just after the latest one did. See aliases.stet.
//
// A stored file is as of the case's last step. `State.up_to_date` applies any fair scan since then.
pub data CaseFile {
  assignment: Text,
  work: WorkNumber,
  group: WorkNumber,
  case: Case,
  subgroup: WorkNumber? = none,
  late_sources: List<WorkNumber> = [],
  earlier_sources: List<WorkNumber> = [],
  was_reported: Bool = false,
  kept_aliases: List<WorkNumber> = [],
}

pub fn CaseFile.current_group(self) -> WorkNumber { @subgroup else @group }

// Whether the course's instructors can see the case. They may have acted on a final finding, so
// they also get to see what becomes of it.
pub fn CaseFile.is_reported(self, now: Moment) -> Bool {
  @was_reported or (@case.stage(now) == :final and not @case.upheld().is_empty())
}

// So a fair scan that asks whether they can see a case now learns whether they ever could.
pub proof fn time_hides_no_case(file: CaseFile, earlier: Moment, later: Moment) {
  require earlier <= later
  claim if file.is_reported(earlier) { file.is_reported(later) }
}

// The parts of a case's file that a fair scan changes, as the latest left them. They have a row
// of their own because one request revises every case at once, and a case's reply and ballots may
// take 6 MB.
//
// A new field goes in `CaseFile` too, and in the two functions below.
pub data Revision {
  evidence: Evidence,
  subgroup: WorkNumber?,
  late_sources: List<WorkNumber>,
  was_reported: Bool = false,
  kept_aliases: List<WorkNumber> = [],
}

// The revision to save once a fair scan has left the case this evidence, in this group.
pub fn CaseFile.revision_for(self, left: Evidence, group: WorkNumber, now: Moment) -> Revision {
  var known = @case.evidence.sources()
  known.extend(@late_sources)
  Revision {
    evidence: left,
    subgroup: if group == @current_group() { @subgroup } else { group },
    late_sources: @late_sources + left.sources().difference(known).keys(),
    was_reported: @is_reported(now),
    kept_aliases: aliases.after_fair_scan(self, left),
  }
}

fn CaseFile.with_revision(take self, revision: Revision) -> CaseFile {
  claim result.case.evidence == revision.evidence

  // This has no `..`, so that a new field won't compile until it's applied.
  Revision { evidence, subgroup, late_sources, was_reported, kept_aliases } = revision
  @case.discount(evidence)
  CaseFile { ..self, subgroup, late_sources, was_reported, kept_aliases }
}

pub data CaseIndexes {
  work: store.Index<WorkKey>,
  student: store.Index<(Text, Text)>,
  group: store.Index<WorkKey>,
}

pub CaseIndexes is store.Indexes<(Text, Text), Private<CaseFile>> {
  fn add_keys(edit self, key: (Text, Text), stored: Private<CaseFile>) {
    (course, _) = key
    file = stored.read_for_index(@work)
    @work.add_unique((course, file.assignment, file.work))
    @student.add((course, file.case.student))
    @group.add((course, file.assignment, file.group))
  }
}

// A `Private` row belongs to its course, and can only be read through access.stet.
pub type State {
  pub courses: store.Table<Text, Course> = store.Table(),
  // By course and member.
  pub seats: store.Table<(Text, Text), Seat, store.InMemory, SeatIndexes> = store.Table(),
  // These are by course and assignment, and then by their own id if an assignment has several.
  pub assignments: store.Table<(Text, Text), Private<Assignment>> = store.Table(),
  pub materials: store.Table<(Text, Text, Text), Private<Material>> = store.Table(),
  pub teams: store.Table<(Text, Text), Private<Teams>> = store.Table(),
  pub earlier_lists: store.Table<AssignmentKey, Private<EarlierList>, store.InMemory, EarlierListIndexes> =
    store.Table(),
  pub submissions: store.Table<WorkKey, Private<Submission>, store.InMemory, SubmissionIndexes> =
    store.Table(),
  // By course and id.
  pub cases: store.Table<(Text, Text), Private<CaseFile>, store.InMemory, CaseIndexes> =
    store.Table(),
  // By the submission that the case is about.
  pub revisions: store.Table<WorkKey, Private<Revision>> = store.Table(),
}

pub State is store.Tables

pub const database = saved_state.Database<State>.new()

// Returns the member id and the seat of the person in `course` who has this account name.
pub fn State.seat_named(self, accounts: Members, course: Str, name: Str) -> (Text, Seat)? {
  member = try accounts.by_name(name)
  (member.id, try @seats.get((course, member.id)))
}

pub fn State.name_of(self, course: Str, member: Str) -> Text {
  @seats.get((course, member))?.name else panic("a seat is never removed")
}

pub fn State.work_of(self, course: Str, assignment: Str, student: Str) -> Private<Submission>? {
  (_, stored) = try @submissions.find(it => it.student, (course, assignment, student))
  stored
}

// The earlier assignments that this one of the reader's course lists, in order.
pub fn State.listed_by(self, assignment: Str, reader: Reader) -> List<AssignmentKey> {
  stored = @earlier_lists.get((reader.owner, assignment)) else return []
  stored.read(reader)?.assignments else panic("a list belongs to its course")
}

// The assignments that list this one.
pub fn State.listers_of(self, key: AssignmentKey) -> List<AssignmentKey> {
  @earlier_lists.all_with_key(it => it.listed, key).keys()
}

// Returns a stored case's file with its revision applied, if it has one.
pub fn State.up_to_date(self, take file: CaseFile, reader: Reader) -> CaseFile {
  claim result.case.evidence
    == (@revisions.row((reader.owner, file.assignment, file.work))?.read(reader)?.evidence
      else file.case.evidence)

  stored = @revisions.get((reader.owner, file.assignment, file.work)) else return file
  revision = stored.read(reader) else panic("a revision belongs to its course")
  file.with_revision(revision)
}

// Returns the case about this submission, up to date.
pub fn State.case_about(self, key: WorkKey, reader: Reader) -> CaseFile? {
  (_, stored) = try @cases.find(it => it.work, key)
  @up_to_date(try stored.read(reader), reader)
}
