// The routes that scan a closed assignment, and show its cases in groups.
import codec
import error
import json { Json }
import server/http { Request, Response, SignedIn }
import server/private_rows { Private }
import server/verbs { Verbs }
import ./access { Viewer }
import ./hearing { Case, Stage }
import ./scan_input
import ./state { Assignment, CaseFile, database, State }
import ./supplied
import ./turns

pub fn add_routes(edit router: http.Router<Text>) {
  router.with(turns.whole_assignment, group => {
    group.write("POST /courses/:course/assignments/:id/scan", scan)
  })

  router.read("GET /courses/:course/assignments/:id/groups", list_groups)
}

fn ready_to_scan(state: State, viewer: Viewer, id: Str) -> Assignment {
  assignment = access.assignment(state, viewer, id, :set_work)
  match assignment.phase {
    :open => fail error.conflict("close the assignment first", code: "not_closed")
    :closed => assignment
    :scanned => fail already_scanned()
  }
}

pub fn already_scanned() -> error.Error {
  error.conflict("the assignment has been scanned", code: "scanned")
}

fn find_cases(state: State, viewer: Viewer, id: Text) -> List<CaseFile> {
  // A case is against the author of its submission, whose supplied words are marked in it.
  claim if succeeds {
    every file in result {
      file.assignment == id
        and access.stored_work(state, viewer, id, file.work) is some(work)
        and file.case.student == work.student
        and supplied.are_marks_of(
          file.case.evidence.is_supplied,
          access.splitting(state, viewer, id).keys_of(work.text),
          access.scope_for(state, viewer, id).material_texts(state),
          access.splitting(state, viewer, id),
        )
    }
  }

  // It goes by the teams that are stored, and no source is the student's or a teammate's.
  claim if succeeds {
    every file in result {
      given = access.scope_for(state, viewer, id)
      file.work < given.own_count
        and scan_input.cites_no_teammate(
          state,
          given,
          file.work,
          file.case.evidence,
          given.teams(state),
        )
    }
  }

  claim before scan_input.read_work(_, _, _, given) {
    given == access.scope_for(state, viewer, id).teams(state)
  }

  policy = ready_to_scan(state, viewer, id).policy
  scope = access.scope_for(state, viewer, id)
  teams = scope.teams(state)
  (comparison, students) = scan_input.read_work(state, scope, scope.material_texts(state), teams)
  suspects = comparison.suspects()
  prove every each in suspects {
    scan_input.cites_no_teammate(state, scope, each.work, each.evidence, teams)
  } by {
    scan_input.sources_are_no_teammates(
      comparison, students, state, scope, teams, each.work, each.evidence,
    )
  }

  suspects.map(suspect => CaseFile {
    assignment: id,
    work: suspect.work,
    group: suspect.group,
    case: Case(students[suspect.work], policy, suspect.evidence),
    earlier_sources: suspect.evidence.sources().keys().filter(work => work >= scope.own_count),
  })
}

data Scanned is Json { cases: Int, groups: Int }

fn scan(caller: SignedIn<Text>, request: Request, course: Str, id: Str) -> Response {
  turns.in_turn(caller, request, course, id, () => scan_in_turn(caller, request, course, id))
}

// The search is too long for a change, which would hold up every other writer. So it runs first,
// and the change checks that its answer is still right.
fn scan_in_turn(caller: SignedIn<Text>, request: Request, course: Str, id: Str) -> Response {
  (basis, files) = database.read(request, state => {
    viewer = access.viewer_for(state, caller, course)
    found = find_cases(state, viewer, id)
    (scan_input.basis_of(state, access.scope_for(state, viewer, id)), found)
  })

  database.write(request, caller, (state, tx) => {
    viewer = access.writer_for(state, tx, course)
    assignment = ready_to_scan(state, viewer, id)
    if scan_input.basis_of(state, access.scope_for(state, viewer, id)) != basis {
      fail turns.changed_meanwhile()
    }

    state.assignments.put((course, id), Private(course, Assignment {
      ..assignment,
      phase: :scanned,
      scanned_with: assignment.splitting(),
    }))

    // Ids in sequence would tell a student where their case falls among the others.
    for file in files {
      state.cases.insert((course, codec.hex(Random.bytes(16))), Private(course, file))
    }

    http.json_of(200, Scanned {
      cases: files.size,
      groups: files.count(file => file.group == file.work),
    })
  })
}

// ## Groups

// This is the only place that shows a score, and only screeners see it.
data ScoredCase is Json {
  id: Text,
  student: Text,
  stage: Stage,
  shared_words: Int,
  total_words: Int,
}

data Group is Json { cases: List<ScoredCase> }
data Groups is Json { groups: List<Group> }

// Groups, and the cases in each, are in the order that the work was handed in.
fn list_groups(caller: SignedIn<Text>, request: Request, course: Str, id: Str) -> Groups {
  now = Clock.now()
  database.read(request, state => {
    viewer = access.viewer_for(state, caller, course)
    _ = access.assignment(state, viewer, id, :screen)
    var groups = Map<Int, List<ScoredCase>>()
    for row in state.cases.all_by(it => it.work).under((course, id)) {
      file =
        access.read_case(state, viewer, row.value(), now) else panic("a screener reads every case")
      found = file.case.evidence
      groups.get_or_insert(file.current_group(), []).push(ScoredCase {
        id: row.key().1,
        student: state.name_of(course, file.case.student),
        stage: file.case.stage(now),
        shared_words: found.words_in_all(found.standing()),
        total_words: found.is_supplied.size,
      })
    }

    Groups { groups: groups.map((_, cases) => Group { cases }) }
  })
}
