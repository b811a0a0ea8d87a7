import ./evidence { Evidence, Passage }
import ./hearing { Answer, Appeal, Dismissal, Statement, Vote }

// These tests break each rule in `State.rules` on purpose. The routes never do, so nothing else
// would notice if a rule were weakened or removed.

fn material() -> Private<Material> {
  Private("botany", Material { title: "Question", text: "Why?" })
}

fn work_by(student: Str, text: Str) -> Private<Submission> {
  Private("botany", Submission { student, handed_in_at: Moment.epoch(), text })
}

fn new_case() -> Case {
  passage = Passage { start: 0, end: 8, sources: [1], found_in: 2 }
  evidence = Evidence { shortest_match: 8, is_supplied: List.filled(8, false), passages: [passage] }
  Case("student", Policy { panel_size: 1 }, evidence)
}

fn filed(take case: Case) -> Private<CaseFile> {
  Private("botany", CaseFile { assignment: "essay", work: 0, group: 0, case })
}

// A course in which each person is named after their role.
fn botany() -> State {
  var state = State {}
  for role in Role.all {
    state.seats.insert(("botany", role.name), Seat { name: role.name, role })
  }

  state.materials.insert(("botany", "essay", "question"), material())
  for (id, phase) in [("essay", Phase.open), ("quiz", Phase.closed), ("exam", Phase.scanned)] {
    assignment = Assignment { title: id, policy: Policy {}, phase }
    state.assignments.insert(("botany", id), Private("botany", assignment))
  }

  state.submissions.insert(("botany", "essay", 0), work_by("student", "First"))
  state
}

// Returns whether the rules let `user_id` make this edit to that course.
fn is_allowed(user_id: Str, make_edit: fn(edit State), before: State = botany()) -> Bool {
  role = if user_id == "admin" { admin_role } else { 0 }
  var after = copy before, tx = saved_state.fake_tx(user_id, Moment.epoch(), role)
  make_edit(edit after)
  saved_state.run_rules(before, after, edit tx)
  tx.broken_rule is none
}

test "only an administrator sets up a course" {
  course = Course { title: "Botany" }
  expect is_allowed("admin", state => state.courses.insert("botany", course))
  expect not is_allowed("ann", state => state.courses.insert("botany", course))
}

test "only an administrator gives out roles" {
  seat = Seat { name: "bo", role: :panelist }
  expect is_allowed("admin", state => state.seats.insert(("botany", "bo"), seat))
  expect not is_allowed("instructor", state => state.seats.insert(("botany", "bo"), seat))
}

test "a person keeps one role in a course for good" {
  key: (Text, Text) = ("botany", "screener")
  expect is_allowed("admin", state => _ = state.seats.update(key, seat => seat.is_active = false))
  expect not is_allowed(
    "admin",
    state => _ = state.seats.update(key, seat => seat.role = :panelist),
  )
  expect not is_allowed("admin", state => state.seats.remove(key))
}

test "only a course's instructor sets its work" {
  assignment = Private("botany", Assignment { title: "Essay", policy: Policy {} })
  teams = Private("botany", Teams { members: [] })
  who = each(Role.all).name
  may = who == "instructor"
  expect is_allowed(who, state => state.assignments.put(("botany", "essay"), assignment)) == may
  expect is_allowed(who, state => state.materials.put(("botany", "essay", "2"), material())) == may
  expect is_allowed(who, state => state.teams.put(("botany", "essay"), teams)) == may
  expect not is_allowed(who, state => state.teams.put(("zoology", "essay"), teams))
}

fn may_set_quiz(policy: Policy, phase: Phase, scanned_with: Splitting = words.latest) -> Bool {
  quiz = Private("botany", Assignment { title: "quiz", policy, phase, scanned_with })
  is_allowed("instructor", state => state.assignments.put(("botany", "quiz"), quiz))
}

test "an assignment keeps its policy, and never goes back a phase" {
  expect may_set_quiz(Policy {}, :scanned) and not may_set_quiz(Policy {}, :open)
  expect not may_set_quiz(Policy { shortest_match: 5 }, :closed)
  expect not is_allowed("instructor", state => state.assignments.remove(("botany", "quiz")))
}

test "a scan records how it split words" { expect not may_set_quiz(Policy {}, :scanned, :first) }

// Ann and Bo were one team, and Cy and Dee another. None removes the row.
fn may_set_teams(assignment: Text, members: List<List<Text>>?) -> Bool {
  key: (Text, Text) = ("botany", assignment)
  var before = botany()
  before.teams.insert(key, Private("botany", Teams { members: [["ann", "bo"], ["cy", "dee"]] }))
  later = members else return is_allowed("instructor", state => state.teams.remove(key), before)
  is_allowed(
    "instructor",
    state => state.teams.put(key, Private("botany", Teams { members: later })),
    before,
  )
}

test "no team is split after the scan" {
  expect may_set_teams("exam", [["dee", "cy"], ["ed", "flo"], ["bo", "gus", "ann"]])
  expect may_set_teams("exam", [["ann", "cy", "bo", "dee"]])
  splits: List<List<List<Text>>?> = [
    none,
    [],
    [["ann", "bo"]],
    [["ann", "cy"], ["bo", "dee"]],
    [["ann", "bo", "cy"], ["dee", "ed"]],
  ]
  for members in splits {
    expect may_set_teams("quiz", members) and not may_set_teams("exam", members)
  }
}

fn listing(course: Str, key: AssignmentKey) -> Private<EarlierList> {
  Private(course, EarlierList { assignments: [key] })
}

// Adds a course that Zoe teaches, with two scanned assignments.
fn with_zoology(take state: State) -> State {
  state.seats.insert(("zoology", "zoe"), Seat { name: "zoe", role: :instructor })
  for id in ["exam", "resit"] {
    assignment = Assignment { title: id, policy: Policy {}, phase: :scanned }
    state.assignments.insert(("zoology", id), Private("zoology", assignment))
  }

  state
}

fn may_list(who: Str, lister: Text, key: AssignmentKey) -> Bool {
  list = listing("botany", key)
  is_allowed(
    who,
    state => state.earlier_lists.put(("botany", lister), list),
    with_zoology(botany()),
  )
}

test "an instructor lists scanned assignments that they teach, until the scan" {
  who = each(Role.all).name
  expect may_list(who, "quiz", ("botany", "exam")) == (who == "instructor")
  expect not may_list(who, "quiz", ("botany", "essay"))
  expect not may_list(who, "exam", ("botany", "exam"))
  expect not may_list(who, "quiz", ("zoology", "exam"))
  expect not may_list("zoe", "quiz", ("zoology", "exam"))

  var before = botany()
  before.earlier_lists.insert(("botany", "exam"), listing("botany", ("zoology", "exam")))
  expect not is_allowed(who, state => state.earlier_lists.remove(("botany", "exam")), before)
}

test "supplied material is never taken back" {
  expect not is_allowed(
    "instructor",
    state => state.materials.remove(("botany", "essay", "question")),
  )
}

fn may_hand_in(who: Str, author: Str, key: WorkKey) -> Bool {
  is_allowed(who, state => state.submissions.put(key, work_by(author, "Second")))
}

test "a student hands in their own work in time, and it never changes" {
  expect may_hand_in("student", "student", ("botany", "essay", 1))
  expect not may_hand_in("student", "bo", ("botany", "essay", 1))
  expect not may_hand_in("screener", "screener", ("botany", "essay", 1))
  expect not may_hand_in("student", "student", ("botany", "quiz", 0))
  expect not may_hand_in("student", "student", ("botany", "essay", 0))
}

fn may_begin(who: Str, assignment: Text, take case: Case) -> Bool {
  file = Private("botany", CaseFile { assignment, work: 0, group: 0, case })
  is_allowed(who, state => state.cases.insert(("botany", "1"), file))
}

test "only an instructor's scan begins a case" {
  who = each(Role.all).name
  expect may_begin(who, "quiz", new_case()) == (who == "instructor")
  for assignment in ["essay", "exam", "missing"] {
    expect not may_begin(who, assignment, new_case())
  }
}

test "a case begins with nothing on its record" {
  expect not may_begin("instructor", "quiz", notified_case())
  expect not may_begin("instructor", "quiz", with_ballot(answered_case(), "pia"))
}

// Returns the people whom the rules let change a case in this way.
fn who_may_change(from: Case, to: Case) -> List<Text> {
  var before = botany()
  before.cases.insert(("botany", "1"), filed(from))
  names: List<Text> = Role.all.map(role => role.name)
  names.filter(
    name => is_allowed(name, state => state.cases.put(("botany", "1"), filed(to)), before)
  )
}

fn notified_case(message: Statement = "Why?") -> Case {
  var case = new_case()
  case.notify(Notice { passages: [0], message, screener: "screener", sent_at: Moment.epoch() })
  case
}

test "only a screener sends a notice or dismisses, and nobody rewrites or removes a case" {
  var dismissed = new_case()
  dismissed.dismiss(Dismissal { reason: "No.", screener: "screener", at: Moment.epoch() })
  expect who_may_change(new_case(), notified_case()) == ["screener"]
  expect who_may_change(new_case(), dismissed) == ["screener"]
  expect who_may_change(notified_case(), notified_case("Another message")).is_empty()
  expect who_may_change(dismissed, new_case()).is_empty()
  expect who_may_change(new_case(), Case("bo", new_case().policy, new_case().evidence)).is_empty()

  var before = botany()
  before.cases.insert(("botany", "1"), filed(new_case()))
  expect not is_allowed(each(Role.all).name, state => state.cases.remove(("botany", "1")), before)
}

fn opened_case(at: Moment = Moment.epoch()) -> Case {
  var case = notified_case()
  case.open(at)
  case
}

fn answered_case() -> Case {
  var case = opened_case()
  answers: List<Answer> = [Answer { passage: 0, stance: :deny }]
  case.answer(Reply { answers: Frozen.of(answers), sent_at: Moment.epoch() })
  case
}

test "only the student opens a notice or replies, and not at an earlier date" {
  expect who_may_change(notified_case(), opened_case()) == ["student"]
  expect who_may_change(notified_case(), opened_case(Moment.epoch() - 1h)).is_empty()
  expect who_may_change(opened_case(), answered_case()) == ["student"]
  expect who_may_change(answered_case(), opened_case()).is_empty()
}

fn with_ballot(take case: Case, panelist: Str, at: Moment = Moment.epoch()) -> Case {
  votes: List<Vote> = [Vote { passage: 0, verdict: :copied, reason: "The same." }]
  case.vote(Ballot { panelist, votes: Frozen.of(votes), cast_at: at })
  case
}

test "a panelist adds only their own ballot, and only the student appeals" {
  (answered, ruled) = (answered_case(), with_ballot(answered_case(), "pia"))
  expect who_may_change(answered, with_ballot(answered, "panelist")) == ["panelist"]
  expect who_may_change(answered, with_ballot(answered, "screener")).is_empty()
  expect who_may_change(ruled, with_ballot(answered, "panelist")).is_empty()

  // A ballot with a later date could cut short the time to reply.
  early = with_ballot(opened_case(), "panelist", Moment.epoch() + 720h)
  expect who_may_change(opened_case(), early).is_empty()

  var appealed = copy ruled
  appealed.lodge(Appeal { passages: [0], grounds: "It's mine.", sent_at: Moment.epoch() })
  expect who_may_change(ruled, appealed) == ["student"]
  expect who_may_change(appealed, with_ballot(appealed, "panelist")) == ["panelist"]
  expect who_may_change(appealed, with_ballot(appealed, "student")).is_empty()
}

// A case that has three passages, and a notice of these.
fn case_about(take ids: List<Int>, message: Statement = "Why?") -> Case {
  passages =
    List.filled_by(3, id => Passage { start: id * 8, end: id * 8 + 8, sources: [1], found_in: 2 })
  var case =
    case_with(Evidence { shortest_match: 8, is_supplied: List.filled(24, false), passages })
  case.notify(Notice { passages: ids, message, screener: "sue", sent_at: Moment.epoch() })
  case
}

test "only a screener adds to a notice, and nobody takes anything out" {
  expect who_may_change(case_about([1]), case_about([0, 1])) == ["screener"]
  for other in [case_about([0]), case_about([0, 2]), case_about([0, 1], "Another message")] {
    expect who_may_change(case_about([1]), other).is_empty()
  }

  expect who_may_change(case_about([0, 1]), case_about([1])).is_empty()
}

// The student opens the notice, and answers these passages.
fn with_answers(take case: Case, ids: [Int], at: Moment = Moment.epoch()) -> Case {
  case.open(Moment.epoch())
  case.answer(Reply {
    answers: Frozen.of(ids.map(passage => Answer { passage, stance: :deny })),
    sent_at: at,
  })

  case
}

fn with_passage(take case: Case, id: Int) -> Case {
  case.add_passages([id], Moment.epoch())
  case
}

test "an addition leaves the notice to be opened, and loses nothing that the student did" {
  var opened = case_about([0]), slipped_in = case_about([0, 1])
  opened.open(Moment.epoch())
  slipped_in.open(Moment.epoch())
  answered = with_answers(opened, [0])
  for was in [opened, answered] {
    expect who_may_change(was, with_passage(was, 1)) == ["screener"]
  }

  expect who_may_change(opened, slipped_in).is_empty()
  expect who_may_change(opened, case_about([0, 1])).is_empty()
  expect who_may_change(with_passage(opened, 1), case_about([0, 1])).is_empty()
  expect who_may_change(answered, with_passage(opened, 1)).is_empty()
  expect who_may_change(with_ballot(answered, "pia"), with_passage(answered, 1)).is_empty()
}

test "only the student adds to a reply, and their earlier answers stay" {
  added = with_passage(with_answers(case_about([0]), [0]), 1)
  expect who_may_change(added, with_answers(added, [1])) == ["student"]
  expect who_may_change(added, with_answers(added, [1], Moment.epoch() - 1h)).is_empty()

  rewritten = with_answers(case_about([0, 1]), [1, 0])
  expect not adds_answers(
    added.reply,
    rewritten.reply,
    saved_state.fake_tx("student", Moment.epoch(), 0),
  )
}

fn case_with(take evidence: Evidence) -> Case { Case("student", new_case().policy, evidence) }

const first_work: WorkKey = ("botany", "essay", 0)

fn revised_to(
  take evidence: Evidence,
  take late_sources: List<WorkNumber> = [],
) -> Private<Revision> {
  Private("botany", Revision { evidence, subgroup: none, late_sources })
}

// The course with one case. Its evidence is in its own row, or else in a revision.
fn course_with(evidence: Evidence, is_in_revision: Bool) -> State {
  var state = botany()
  state.cases.insert(
    ("botany", "1"),
    filed(if is_in_revision { new_case() } else { case_with(evidence) }),
  )
  if is_in_revision { state.revisions.insert(first_work, revised_to(evidence)) }
  state
}

fn who_may_revise(before: State, left: Evidence) -> List<Text> {
  names: List<Text> = Role.all.map(role => role.name)
  names.filter(
    name => is_allowed(name, state => state.revisions.put(first_work, revised_to(left)), before)
  )
}

test "only an instructor discounts words, and they never count again" {
  found = new_case().evidence
  supplied = found.discounted(List.filled_by(8, at => at == 3), found.passages)
  unmatched = found.discounted(found.is_supplied, [])
  is_in_revision = each(false, true)
  for left in [supplied, unmatched] {
    expect who_may_revise(course_with(found, is_in_revision), left) == ["instructor"]
    expect who_may_revise(course_with(left, is_in_revision), found).is_empty()
    expect who_may_change(case_with(left), new_case()).is_empty()
    expect not is_allowed(
      "instructor",
      state => state.revisions.remove(first_work),
      course_with(left, true),
    )
  }

  expect who_may_revise(botany(), found).is_empty()
}

test "another course's instructor revises a case only by material or teams for what it lists" {
  found = new_case().evidence
  var before = with_zoology(course_with(found, false))
  before.earlier_lists.insert(("botany", "essay"), listing("botany", ("zoology", "exam")))
  (id, added) = (each("exam", "resit"), each("material", "teams", "nothing"))
  may = is_allowed("zoe", state => {
    state.revisions.put(first_work, revised_to(found.discounted(found.is_supplied, [])))
    if added == "material" {
      late = Material { title: "Late", text: "Why?" }
      state.materials.insert(("zoology", id, "late"), Private("zoology", late))
    } else if added == "teams" {
      state.teams.insert(("zoology", id), Private("zoology", Teams { members: [["ann", "bo"]] }))
    }
  }, before)

  expect may == (id == "exam" and added != "nothing")
}

test "a step keeps what late material left of a case" {
  found = new_case().evidence
  left = found.discounted(List.filled_by(8, at => at == 3), found.passages)
  var stepped = notified_case()
  stale = filed(stepped)
  stepped.discount(left)
  before = course_with(left, true)
  expect is_allowed("screener", state => state.cases.put(("botany", "1"), filed(stepped)), before)
  expect not is_allowed("screener", state => state.cases.put(("botany", "1"), stale), before)
}

test "material or a team rewrites no case's record" {
  is_team = each(false, true)
  expect not is_allowed("instructor", state => {
    if is_team {
      state.teams.insert(("botany", "quiz"), Private("botany", Teams { members: [] }))
    } else {
      state.materials.insert(("botany", "quiz", "late"), material())
    }

    file = CaseFile { assignment: "quiz", work: 0, group: 0, case: new_case() }
    state.cases.insert(("botany", "1"), Private("botany", file))
  })
}

test "nobody adds or moves a passage" {
  found = new_case().evidence
  moved = Passage { ..found.passages[0], start: 1 }
  for other in [Evidence { ..found, passages: [] }, Evidence { ..found, passages: [moved] }] {
    expect who_may_change(case_with(other), new_case()).is_empty()
    expect who_may_revise(course_with(other, false), found).is_empty()
  }
}

test "a late source is never forgotten" {
  file = CaseFile { assignment: "essay", work: 0, group: 0, case: new_case(), late_sources: [5] }
  var before = botany()
  before.cases.insert(("botany", "1"), Private("botany", file))
  lists: List<List<WorkNumber>> = [[5, 2], [2], []]
  for late_sources in lists {
    revision = revised_to(file.case.evidence, late_sources)
    expect is_allowed("instructor", state => state.revisions.put(first_work, revision), before)
      == late_sources.has(5)
    changed = Private("botany", CaseFile { ..file, late_sources })
    expect not is_allowed("instructor", state => state.cases.put(("botany", "1"), changed), before)
  }
}

test "the scan's earlier sources are never forgotten" {
  file = CaseFile { assignment: "essay", work: 0, group: 0, case: new_case(), earlier_sources: [5] }
  var before = botany()
  before.cases.insert(("botany", "1"), Private("botany", file))
  expect not is_allowed(
    "screener",
    state => state.cases.put(("botany", "1"), filed(notified_case())),
    before,
  )
}

test "a revision records whether the instructors could see the case, and nothing else does" {
  var case = with_ballot(answered_case(), "pia")
  is_final = each(false, true)
  if is_final {
    case.lodge(Appeal { passages: [0], grounds: "It's mine.", sent_at: Moment.epoch() })
    case = with_ballot(case, "pol")
  }

  file = CaseFile { assignment: "essay", work: 0, group: 0, case, was_reported: each(false, true) }
  var before = botany()
  before.cases.insert(("botany", "1"), Private("botany", file))
  (evidence, was_reported) =
    (case.evidence.discounted(case.evidence.is_supplied, []), each(false, true))
  revision = Private("botany", Revision {
    evidence,
    subgroup: none,
    late_sources: [],
    was_reported,
    kept_aliases: [1],
  })

  expect is_allowed("instructor", state => state.revisions.put(first_work, revision), before)
    == (was_reported == (is_final or file.was_reported))

  flipped = Private("botany", CaseFile { ..file, was_reported: not file.was_reported })
  expect not is_allowed("screener", state => state.cases.put(("botany", "1"), flipped), before)
  begun = Private("botany", CaseFile { ..file, assignment: "quiz", case: new_case() })
  expect is_allowed("instructor", state => state.cases.insert(("botany", "1"), begun))
    == not file.was_reported
}

test "no alias is forgotten or renumbered" {
  file = CaseFile { assignment: "essay", work: 0, group: 0, case: opened_case(), kept_aliases: [5] }
  var before = botany()
  before.cases.insert(("botany", "1"), Private("botany", file))
  expect aliases.given_in(file) == [5, 1]
  lists: List<List<WorkNumber>> = [[5, 1], [5, 1, 2], [5, 2, 1], [1, 5], [1], []]
  for at, kept_aliases in lists {
    revision = Revision {
      evidence: file.case.evidence,
      subgroup: none,
      late_sources: [],
      kept_aliases,
    }

    expect is_allowed(
      "instructor",
      state => state.revisions.put(first_work, Private("botany", revision)),
      before,
    ) == (at < 2)
    changed = Private("botany", CaseFile { ..file, kept_aliases })
    expect not is_allowed("student", state => state.cases.put(("botany", "1"), changed), before)
  }

  begun = Private("botany", CaseFile { ..file, assignment: "quiz", case: new_case() })
  expect not is_allowed("instructor", state => state.cases.insert(("botany", "1"), begun))
}

test "a case that an older release saved starts from the aliases that it showed" {
  passages = List.filled_by(3, id => Passage {
    start: id * 8,
    end: id * 8 + 8,
    sources: [WorkNumber(id + 1), 9],
    found_in: 3,
  })

  found = Evidence { shortest_match: 8, is_supplied: List.filled(24, false), passages }
  var case = case_with(found), state = botany()
  case.notify(Notice { passages: [2], message: "Why?", screener: "sue", sent_at: Moment.epoch() })
  case = with_passage(with_answers(with_passage(with_answers(case, [2]), 0), [0]), 1)
  state.cases.insert(("botany", "1"), filed(case))
  reader = private_rows.read_as("botany")
  expect state.case_about(first_work, reader).map(aliases.given_in) == [3, 9, 1]

  state.revisions.insert(first_work, revised_to(found.discounted(found.is_supplied, passages[..2])))
  expect state.case_about(first_work, reader).map(aliases.given_in) == [1, 9]
}

// Work 0 to 2 were one group, from which 2 has split. Work 3 is another.
fn may_regroup(who: Str, work: WorkNumber, subgroup: WorkNumber?) -> Bool {
  files = List.filled_by(4, at => CaseFile {
    assignment: "essay",
    work: WorkNumber(at),
    group: if at == 3 { 3 } else { 0 },
    case: new_case(),
    subgroup: if at == 2 { 2 } else { none },
  })

  var before = botany()
  for at, file in files {
    before.cases.insert(("botany", "{at}"), Private("botany", file))
  }

  rewritten = Private("botany", CaseFile { ..files[work], subgroup })
  expect not is_allowed(who, state => state.cases.put(("botany", "{work}"), rewritten), before)
  moved = Private("botany", Revision { evidence: new_case().evidence, subgroup, late_sources: [] })
  is_allowed(who, state => state.revisions.put(("botany", "essay", work), moved), before)
}

test "only an instructor splits a group, and nobody joins two" {
  who = each(Role.all).name
  expect may_regroup(who, 1, 1) == (who == "instructor")
  expect not may_regroup(who, 1, 2) and not may_regroup(who, 1, 3) and not may_regroup(who, 1, 4)
  expect not may_regroup(who, 2, none)
}
