// The rules that every change to the stored data has to follow. `rules` lists them, and each has a
// function below, in the same order and followed by its helpers.
//
// `before` and `after` are the whole state, and a name that begins with `old_` or `new_` is a part
// of one or the other.
part of state

pub State is saved_state.Stored {
  keeps_members = true

  fn rules(before: State, after: State, edit tx: Tx) {
    // A new table won't compile until it's listed here. Give it a rule too.
    State {
      courses: _,
      seats: _,
      assignments: _,
      materials: _,
      teams: _,
      earlier_lists: _,
      submissions: _,
      cases: _,
      revisions: _,
    } = after

    by_admin =
      tx.keeps_rule("only an administrator sets up a course", is_set_up_by_admin(before, after, tx))
    proved require by_admin

    same_role =
      tx.keeps_rule("a person keeps one role in a course for good", keeps_roles(before, after))
    proved require same_role

    by_instructor = tx.keeps_rule(
      "only a course's instructor sets its work",
      is_set_by_instructor(before, after, tx),
    )
    proved require by_instructor

    moves_on = tx.keeps_rule(
      "an assignment keeps its policy, and never goes back a phase",
      assignments_only_move_on(before, after),
    )
    proved require moves_on

    no_split = tx.keeps_rule("no team is split after the scan", splits_no_team(before, after))
    proved require no_split

    lists_own_work = tx.keeps_rule(
      "an instructor lists scanned assignments that they teach, until the scan",
      lists_own_scanned_work(before, after, tx),
    )
    proved require lists_own_work

    only_added =
      tx.keeps_rule("supplied material is never taken back", keeps_materials(before, after))
    proved require only_added

    handed_in_once = tx.keeps_rule(
      "a student hands in their own work in time, and it never changes",
      only_hands_in_own_work(before, after, tx),
    )
    proved require handed_in_once

    leaves_records = tx.keeps_rule(
      "material or a team rewrites no case's record",
      late_change_leaves_records(before, after),
    )
    proved require leaves_records

    // The last three are checked on every change too, but aren't proved.
    tx.guard_rule(
      "a case begins at the scan, with nothing on its record",
      cases_begin_blank(before, after),
    )
    tx.guard_rule(
      "each step of a case is taken by the right person",
      steps_are_by_right_person(before, after, tx),
    )
    tx.guard_rule(
      "an instructor's revision only discounts words and splits groups, and forgets nothing",
      revisions_only_take_away(before, after, tx),
    )
  }
}

// ## What several rules ask

fn State.phase_of(self, course: Str, assignment: Str) -> Phase? {
  @assignments.get((course, assignment))?.read(private_rows.read_as(course))?.phase
}

fn State.acts_as(self, course: Str, member: Str, role: Role) -> Bool {
  @seats.get((course, member)) is some(seat) and seat.is_active and seat.role == role
}

fn teaches(state: State, tx: Tx, course: Str) -> Bool {
  state.acts_as(course, tx.user_id, :instructor)
}

fn begins_with(all: [WorkNumber], first: [WorkNumber]) -> Bool {
  all.first_items(first.size) == first
}

// ## Courses

fn is_set_up_by_admin(before: State, after: State, tx: Tx) -> Bool {
  is_admin = tx.role >= admin_role
  after.courses.all_changes(before.courses, (_, _, _) => is_admin)
    and after.seats.all_changes(before.seats, (_, _, _) => is_admin)
}

fn keeps_roles(before: State, after: State) -> Bool {
  after.seats.all_changes(before.seats, (_, old_seat, new_seat) => {
    old_seat is none or old_seat?.role == new_seat?.role
  })
}

// ## Assignments

fn is_set_by_instructor(before: State, after: State, tx: Tx) -> Bool {
  after.assignments.all_changes(before.assignments, (key, _, _) => teaches(before, tx, key.0))
    and after.materials.all_changes(before.materials, (key, _, _) => teaches(before, tx, key.0))
    and after.teams.all_changes(before.teams, (key, _, _) => teaches(before, tx, key.0))
    and after.earlier_lists.all_changes(
      before.earlier_lists,
      (key, _, _) => teaches(before, tx, key.0),
    )
}

// A fair scan has to have the same work, words and shortest match as the first.
fn assignments_only_move_on(before: State, after: State) -> Bool {
  after.assignments.all_changes(before.assignments, ((course, _), old_row, new_row) => {
    reader = private_rows.read_as(course)
    new_assignment = new_row?.read(reader) else return false
    old_assignment = old_row?.read(reader) else return true
    new_assignment.policy == old_assignment.policy
      and new_assignment.splitting() == old_assignment.splitting()
      and Int(new_assignment.phase) >= Int(old_assignment.phase)
  })
}

fn splits_no_team(before: State, after: State) -> Bool {
  after.teams.all_changes(before.teams, ((course, id), old_row, new_row) => {
    phase = before.phase_of(course, id) else return false
    if phase != :scanned { return true }
    reader = private_rows.read_as(course)
    new_teams = new_row?.read(reader) else return false
    old_teams = old_row?.read(reader) else return true
    not new_teams.split_a_team_of(old_teams)
  })
}

fn lists_own_scanned_work(before: State, after: State, tx: Tx) -> Bool {
  after.earlier_lists.all_changes(before.earlier_lists, ((course, id), _, new_row) => {
    list = new_row?.read(private_rows.read_as(course)) else return false
    before.phase_of(course, id) is some(:open | :closed) and list.assignments.all(key => {
      teaches(before, tx, key.0) and before.phase_of(key.0, key.1) == :scanned
    })
  })
}

fn keeps_materials(before: State, after: State) -> Bool {
  after.materials.all_old_rows(before.materials, _ => false)
}

fn only_hands_in_own_work(before: State, after: State, tx: Tx) -> Bool {
  after.submissions.all_changes(before.submissions, ((course, id, _), old_row, new_row) => {
    reader = private_rows.read_as(course)
    old_row is none
      and new_row?.read(reader)?.student == tx.user_id
      and before.acts_as(course, tx.user_id, :student)
      and before.phase_of(course, id) == :open
  })
}

// Otherwise, enough long replies and ballots would make the change too large to save.
fn late_change_leaves_records(before: State, after: State) -> Bool {
  (after.materials.all_changes(before.materials, (_, _, _) => false)
      and after.teams.all_changes(before.teams, (_, _, _) => false))
    or after.cases.all_changes(before.cases, (_, _, _) => false)
}

// ## A case's steps

fn cases_begin_blank(before: State, after: State) -> Bool {
  after.cases.all_changes(before.cases, ((course, _), old_row, new_row) => {
    if old_row is not none { return true }
    file = new_row?.read(private_rows.read_as(course)) else return false

    // A new field won't compile until it's listed here.
    CaseFile {
      assignment,
      case,
      was_reported,
      kept_aliases,
      work: _,
      group: _,
      subgroup: _,
      late_sources: _,
      earlier_sources: _,
    } = file

    before.phase_of(course, assignment) == :closed
      and case == Case(case.student, case.policy, case.evidence)
      and not was_reported
      and kept_aliases.is_empty()
  })
}

fn steps_are_by_right_person(before: State, after: State, tx: Tx) -> Bool {
  after.cases.all_changes(before.cases, ((course, _), old_row, new_row) => {
    reader = private_rows.read_as(course)
    new_file = new_row?.read(reader) else return false
    stored = old_row?.read(reader) else return teaches(before, tx, course)
    old_file = before.up_to_date(stored, reader)
    seat = before.seats.get((course, tx.user_id)) else return false

    // A step changes only the file's `case`.
    is_own_step(old_file.case, new_file.case, seat, tx)
      and begins_with(aliases.given_in(new_file), aliases.given_in(old_file))
      and new_file == CaseFile { ..old_file, case: new_file.case }
  })
}

// Whether a change only adds to a case's record, and only what's this person's to add.
fn is_own_step(old_case: Case, new_case: Case, seat: Seat, tx: Tx) -> Bool {
  is_screener = seat.is_active and seat.role == :screener
  is_panelist = seat.is_active and seat.role == :panelist
  is_student = tx.user_id == old_case.student
  is_addition = is_screener and adds_to_notice(old_case, new_case)
  Case {
    student,
    policy,
    evidence,
    notice,
    opened_at,
    reply,
    ballots,
    appeal,
    appeal_ballots,
    dismissal,
    earlier_rounds,
  } = old_case

  (student, policy) == (new_case.student, new_case.policy)
    and evidence == new_case.evidence
    and (is_addition or earlier_rounds == new_case.earlier_rounds)
    and (is_addition
      or is_kept_or_added(opened_at, new_case.opened_at, at => is_student and at == tx.now))
    and (reply == new_case.reply or (is_student and adds_answers(reply, new_case.reply, tx)))
    and is_kept_or_added(appeal, new_case.appeal, sent => is_student and sent.sent_at == tx.now)
    and (ballots == new_case.ballots
      or (is_panelist and adds_own_ballot(ballots, new_case.ballots, tx)))
    and (appeal_ballots == new_case.appeal_ballots
      or (is_panelist and adds_own_ballot(appeal_ballots, new_case.appeal_ballots, tx)))
    and (is_addition
      or is_kept_or_added(
        notice,
        new_case.notice,
        sent => is_screener and sent.screener == tx.user_id,
      ))
    and is_kept_or_added(
      dismissal,
      new_case.dismissal,
      ending => is_screener and ending.screener == tx.user_id,
    )
}

fn is_kept_or_added<T: Equal>(old_value: T?, new_value: T?, may_add: fn(T) -> Bool) -> Bool {
  old_value == new_value or (old_value is none and new_value is some(added) and may_add(added))
}

// Whether a notice gains passages and loses nothing, before any ballot, and is left to be opened.
// If it had been opened, that's kept as a round.
fn adds_to_notice(old_case: Case, new_case: Case) -> Bool {
  old_notice = old_case.notice else return false
  new_notice = new_case.notice else return false
  var rounds = copy old_case.earlier_rounds
  if old_case.opened_at is some(opened_at) {
    rounds.push(Round {
      shown: old_notice.passages,
      opened_at,
      replied_at: old_case.reply?.sent_at,
    })
  }

  new_notice == Notice { ..old_notice, passages: new_notice.passages }
    and old_notice.passages.all(id => new_notice.passages.has(id))
    and new_notice.passages.size > old_notice.passages.size
    and old_case.ballots.is_empty()
    and new_case.opened_at is none
    and new_case.earlier_rounds == rounds
}

fn adds_answers(old_reply: Reply?, new_reply: Reply?, tx: Tx) -> Bool {
  reply = new_reply else return false
  if reply.sent_at != tx.now { return false }
  old_answers = old_reply?.answers else return true
  reply.answers.size > old_answers.size
    and reply.answers.first_items(old_answers.size) == old_answers[..]
}

fn adds_own_ballot(old_ballots: [Ballot], new_ballots: [Ballot], tx: Tx) -> Bool {
  added = new_ballots.last() else return false
  new_ballots[..new_ballots.size - 1] == old_ballots
    and added.panelist == tx.user_id
    and added.cast_at == tx.now
}

// ## Revisions

fn revisions_only_take_away(before: State, after: State, tx: Tx) -> Bool {
  after.revisions.all_changes(before.revisions, (key, _, new_row) => {
    (course, id, _) = key
    reader = private_rows.read_as(course)
    revision = new_row?.read(reader) else return false
    old_file = before.case_about(key, reader) else return false

    // A new field won't compile until it's listed here.
    Revision { evidence, subgroup, late_sources, was_reported, kept_aliases } = revision
    (teaches(before, tx, course)
        or changes_material_or_teams(before, after, before.listed_by(id, reader)))
      and evidence.only_discounts(old_file.case.evidence)
      and (subgroup == old_file.subgroup
        or only_splits(before, old_file, subgroup else old_file.group, reader))
      and begins_with(late_sources, old_file.late_sources)
      and begins_with(kept_aliases, aliases.given_in(old_file))
      and was_reported == old_file.is_reported(tx.now)
  })
}

// Whether a change gives any of these assignments material or other teams.
fn changes_material_or_teams(before: State, after: State, keys: [AssignmentKey]) -> Bool {
  not after.materials.all_changes(before.materials, (key, _, _) => not keys.has((key.0, key.1)))
    or not after.teams.all_changes(before.teams, (key, _, _) => not keys.has(key))
}

// Whether a case's new group is led by a case that it was already grouped with.
fn only_splits(before: State, old_file: CaseFile, leader: WorkNumber, reader: Reader) -> Bool {
  before.case_about((reader.owner, old_file.assignment, leader), reader)?.current_group()
    == old_file.current_group()
}
