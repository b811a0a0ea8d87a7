// The routes that scan a closed assignment, and show its cases in groups.
part proofs/scans

import codec
import error
import json { Json }
import server/http { Request, Response, SignedIn }
import server/private_rows { Private }
import server/slots
import server/verbs { Verbs }
import ./access { Scope, Viewer }
import ./evidence { Evidence }
import ./supplied
import ./hearing { Case, Stage }
import ./matching { Author, Scan }
import ./state { Assignment, AssignmentKey, CaseFile, database, State, Teams }

// Enough for a late change that gives five of the largest assignments a fair scan, one after
// another, each with the largest list.
pub const whole_assignment = http.Options { time_limit: 1h, cpu: 60s, memory: 16 << 30 }

pub fn add_routes(edit router: http.Router<Text>) {
  router.with(whole_assignment, group => {
    group.write("POST /courses/:course/assignments/:id/scan", scan)
  })

  router.read("GET /courses/:course/assignments/:id/groups", list_groups)
}

// This leaves a request enough of its time for the largest scans.
const longest_wait = 4m

// Calls `work` once no other request is changing this assignment or listing it, or is scanning it
// or one that lists it.
//
// Every request takes its slots for changes before those for scans, and each kind in the order of
// the ids. So no two requests can be waiting for each other.
pub fn in_turn(
  caller: SignedIn<Text>,
  request: Request,
  course: Str,
  id: Str,
  work: fn() -> Response fails error.Error,
) -> Response {
  // Only the instructor may join the queue.
  database.read(request, state => {
    _ = access.assignment(state, access.viewer_for(state, caller, course), id, :set_work)
  })

  deadline = Clock.monotonic() + longest_wait
  with_slots(:changes, [id], deadline, () => {
    listers = database.read(request, state => state.listers_of((course, id)))
    with_slots(:scans, (listers.map(key => key.1) + [id]).sorted(), deadline, work)
  })
}

// Calls `work` once no other request is changing or listing any of these assignments.
pub fn between_changes(ids: [Text], work: fn() -> Response fails error.Error) -> Response {
  with_slots(:changes, ids.sorted(), Clock.monotonic() + longest_wait, work)
}

type SlotKind = changes | scans

fn with_slots(
  kind: SlotKind,
  ids: [Text],
  deadline: MonotonicTime,
  work: fn() -> Response fails error.Error,
) -> Response {
  id = ids.first() else return work()

  // allow(may-not-terminate): each call has one id fewer, and there are at most five
  slots.run_when_free("{kind} of {id}", () => 1, deadline - Clock.monotonic(), () => {
    with_slots(kind, ids[1..], deadline, work)
  }) else fail changed_meanwhile()
}

// What a scan depends on that can still change after the assignment has closed. Material is never
// edited or removed, so its count is enough.
pub data Basis { keys: List<AssignmentKey>, material_counts: List<Int>, teams: List<Teams> }

pub fn basis_of(state: State, scope: Scope) -> Basis {
  Basis {
    keys: scope.keys(),
    material_counts: scope.keys().map(key => state.materials.count_under(key)),
    teams: scope.teams(state),
  }
}

fn ready_to_scan(state: State, viewer: Viewer, id: Str) -> Assignment {
  assignment = access.assignment(state, viewer, id, :set_work)
  match assignment.phase {
    :open => fail error.conflict("close the assignment first", code: "not_closed")
    :closed => assignment
    :scanned => fail already_scanned()
  }
}

pub fn already_scanned() -> error.Error {
  error.conflict("the assignment has been scanned", code: "scanned")
}

// Returns a scan of all of a scope's work, and the student who handed in each piece.
pub fn read_work(
  state: State,
  scope: Scope,
  materials: [Text],
  teams: [Teams],
) -> (Scan, List<Text>) {
  claim result.0.is_for(
    materials,
    scope.assignment.policy.shortest_match,
    scope.assignment.splitting(),
  )
  claim result.0.size() == result.1.size == scope.size()
    and result.0.first_earlier == scope.own_count
  claim has_stored_work(result.0, result.1, state, scope, teams)

  (policy, splitting) = (scope.assignment.policy, scope.assignment.splitting())
  team_numbers = teams.map(each => each.numbers())
  var comparison = Scan(materials, policy.shortest_match, splitting, scope.own_count)
  var students = List<Text>(), first_work_of = Map<Text, Int>()
  for number in 0..scope.size() {
    invariant comparison.size() == students.size == number
    invariant every student: Text { first_work_of.get(student) == students.find(student) }

    work = scope.work(state, number)
    author = Author {
      person: first_work_of.get_or_insert(work.student, number),
      assignment: scope.assignment_of(number),
      teams: team_numbers.map(team_of => team_of.get(work.student)),
    }

    prove are_teams_of(work.student, author.teams, teams)
    comparison.add(work.text, author)
    students.push(work.student)
  }

  (comparison, students)
}

// Whether each piece of work in a scan is the stored submission with its number, in its teams.
spec fn has_stored_work(
  comparison: Scan,
  students: [Text],
  state: State,
  scope: Scope,
  teams: [Teams],
) -> Bool {
  every number, student in students {
    scope.stored_work(state, number) is some(work)
      and work.student == student
      and comparison.author_of(number) is some(author)
      and comparison.has_work(number, work.text, author)
      and students.find(student) == author.person
      and author.assignment == scope.assignment_of(number)
      and are_teams_of(student, author.teams, teams)
  }
}

// Whether, for each assignment, this is a team that lists the student, or none if no team does.
spec fn are_teams_of(student: Text, numbers: [Int?], teams: [Teams]) -> Bool {
  numbers.size == teams.size and every at, each in teams {
    if numbers[at] is some(number) {
      each.members.get(number) is some(team) and team.has(student)
    } else {
      every team in each.members { not team.has(student) }
    }
  }
}

// Whether each source is by someone else, who isn't a teammate now and wasn't for that work.
pub spec fn cites_no_teammate(
  state: State,
  scope: Scope,
  number: Int,
  found: Evidence,
  teams: [Teams],
) -> Bool {
  opaque
  if (every each in teams { each.has_nobody_in_two() }) and number < scope.own_count {
    scope.stored_work(state, number) is some(work) and every passage in found.passages {
      every source in passage.sources {
        scope.stored_work(state, source) is some(other)
          and other.student != work.student
          and every at, each in teams {
            if at == 0 or at == scope.assignment_of(source) {
              not each.are_mates(work.student, other.student)
            }
          }
      }
    }
  }
}

fn find_cases(state: State, viewer: Viewer, id: Text) -> List<CaseFile> {
  // A case is against the author of its submission, whose supplied words are marked in it.
  claim if succeeds {
    every file in result {
      file.assignment == id
        and access.stored_work(state, viewer, id, file.work) is some(work)
        and file.case.student == work.student
        and supplied.are_marks_of(
          file.case.evidence.is_supplied,
          access.splitting(state, viewer, id).keys_of(work.text),
          access.scope_for(state, viewer, id).material_texts(state),
          access.splitting(state, viewer, id),
        )
    }
  }

  // It goes by the teams that are stored, and no source is the student's or a teammate's.
  claim if succeeds {
    every file in result {
      given = access.scope_for(state, viewer, id)
      file.work < given.own_count
        and cites_no_teammate(state, given, file.work, file.case.evidence, given.teams(state))
    }
  }

  claim before read_work(_, _, _, given) {
    given == access.scope_for(state, viewer, id).teams(state)
  }

  policy = ready_to_scan(state, viewer, id).policy
  scope = access.scope_for(state, viewer, id)
  teams = scope.teams(state)
  (comparison, students) = read_work(state, scope, scope.material_texts(state), teams)
  suspects = comparison.suspects()
  prove every each in suspects {
    cites_no_teammate(state, scope, each.work, each.evidence, teams)
  } by {
    sources_are_no_teammates(comparison, students, state, scope, teams, each.work, each.evidence)
  }

  suspects.map(suspect => CaseFile {
    assignment: id,
    work: suspect.work,
    group: suspect.group,
    case: Case(students[suspect.work], policy, suspect.evidence),
    earlier_sources: suspect.evidence.sources().keys().filter(work => work >= scope.own_count),
  })
}

data Scanned is Json { cases: Int, groups: Int }

fn scan(caller: SignedIn<Text>, request: Request, course: Str, id: Str) -> Response {
  in_turn(caller, request, course, id, () => scan_in_turn(caller, request, course, id))
}

// The search is too long for a change, which would hold up every other writer. So it runs first,
// and the change checks that its answer is still right.
fn scan_in_turn(caller: SignedIn<Text>, request: Request, course: Str, id: Str) -> Response {
  (basis, files) = database.read(request, state => {
    viewer = access.viewer_for(state, caller, course)
    found = find_cases(state, viewer, id)
    (basis_of(state, access.scope_for(state, viewer, id)), found)
  })

  database.write(request, caller, (state, tx) => {
    viewer = access.writer_for(state, tx, course)
    assignment = ready_to_scan(state, viewer, id)
    if basis_of(state, access.scope_for(state, viewer, id)) != basis { fail changed_meanwhile() }
    state.assignments.put((course, id), Private(course, Assignment {
      ..assignment,
      phase: :scanned,
      scanned_with: assignment.splitting(),
    }))

    // Ids in sequence would tell a student where their case falls among the others.
    for file in files {
      state.cases.insert((course, codec.hex(Random.bytes(16))), Private(course, file))
    }

    http.json_of(200, Scanned {
      cases: files.size,
      groups: files.count(file => file.group == file.work),
    })
  })
}

pub fn changed_meanwhile() -> error.Error {
  error.conflict("the assignment changed meanwhile, so try again", code: "try_again")
}

// ## Groups

// This is the only place that shows a score, and only screeners see it.
data ScoredCase is Json {
  id: Text,
  student: Text,
  stage: Stage,
  shared_words: Int,
  total_words: Int,
}

data Group is Json { cases: List<ScoredCase> }
data Groups is Json { groups: List<Group> }

// Groups, and the cases in each, are in the order that the work was handed in.
fn list_groups(caller: SignedIn<Text>, request: Request, course: Str, id: Str) -> Groups {
  now = Clock.now()
  database.read(request, state => {
    viewer = access.viewer_for(state, caller, course)
    _ = access.assignment(state, viewer, id, :screen)
    var groups = Map<Int, List<ScoredCase>>()
    for row in state.cases.all_by(it => it.work).under((course, id)) {
      file =
        access.read_case(state, viewer, row.value(), now) else panic("a screener reads every case")
      found = file.case.evidence
      groups.get_or_insert(file.current_group(), []).push(ScoredCase {
        id: row.key().1,
        student: state.name_of(course, file.case.student),
        stage: file.case.stage(now),
        shared_words: found.words_in_all(found.standing()),
        total_words: found.is_supplied.size,
      })
    }

    Groups { groups: groups.map((_, cases) => Group { cases }) }
  })
}
