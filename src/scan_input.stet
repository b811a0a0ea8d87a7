// Reads what a scan or a fair scan goes by, from the stored rows.
part proofs/scan_input

import ./access { Scope }
import ./evidence { Evidence }
import ./matching { Author, Scan }
import ./state { AssignmentKey, State, Teams }

// What a scan depends on that can still change after the assignment has closed. Material is never
// edited or removed, so its count is enough.
pub data Basis { keys: List<AssignmentKey>, material_counts: List<Int>, teams: List<Teams> }

pub fn basis_of(state: State, scope: Scope) -> Basis {
  Basis {
    keys: scope.keys(),
    material_counts: scope.keys().map(key => state.materials.count_under(key)),
    teams: scope.teams(state),
  }
}

// Returns a scan of all of a scope's work, and the student who handed in each piece.
pub fn read_work(
  state: State,
  scope: Scope,
  materials: [Text],
  teams: [Teams],
) -> (Scan, List<Text>) {
  claim result.0.is_for(
    materials,
    scope.assignment.policy.shortest_match,
    scope.assignment.splitting(),
  )
  claim result.0.size() == result.1.size == scope.size()
    and result.0.first_earlier == scope.own_count
  claim has_stored_work(result.0, result.1, state, scope, teams)

  (policy, splitting) = (scope.assignment.policy, scope.assignment.splitting())
  team_numbers = teams.map(each => each.numbers())
  var comparison = Scan(materials, policy.shortest_match, splitting, scope.own_count)
  var students = List<Text>(), first_work_of = Map<Text, Int>()
  for number in 0..scope.size() {
    invariant comparison.size() == students.size == number
    invariant every student: Text { first_work_of.get(student) == students.find(student) }

    work = scope.work(state, number)
    author = Author {
      person: first_work_of.get_or_insert(work.student, number),
      assignment: scope.assignment_of(number),
      teams: team_numbers.map(team_of => team_of.get(work.student)),
    }

    prove are_teams_of(work.student, author.teams, teams)
    comparison.add(work.text, author)
    students.push(work.student)
  }

  (comparison, students)
}

// Whether each piece of work in a scan is the stored submission with its number, in its teams.
spec fn has_stored_work(
  comparison: Scan,
  students: [Text],
  state: State,
  scope: Scope,
  teams: [Teams],
) -> Bool {
  every number, student in students {
    scope.stored_work(state, number) is some(work)
      and work.student == student
      and comparison.author_of(number) is some(author)
      and comparison.has_work(number, work.text, author)
      and students.find(student) == author.person
      and author.assignment == scope.assignment_of(number)
      and are_teams_of(student, author.teams, teams)
  }
}

// Whether, for each assignment, this is a team that lists the student, or none if no team does.
spec fn are_teams_of(student: Text, numbers: [Int?], teams: [Teams]) -> Bool {
  numbers.size == teams.size and every at, each in teams {
    if numbers[at] is some(number) {
      each.members.get(number) is some(team) and team.has(student)
    } else {
      every team in each.members { not team.has(student) }
    }
  }
}

// Whether each source is by someone else, who isn't a teammate now and wasn't for that work.
pub spec fn cites_no_teammate(
  state: State,
  scope: Scope,
  number: Int,
  found: Evidence,
  teams: [Teams],
) -> Bool {
  opaque
  if (every each in teams { each.has_nobody_in_two() }) and number < scope.own_count {
    scope.stored_work(state, number) is some(work) and every passage in found.passages {
      every source in passage.sources {
        scope.stored_work(state, source) is some(other)
          and other.student != work.student
          and every at, each in teams {
            if at == 0 or at == scope.assignment_of(source) {
              not each.are_mates(work.student, other.student)
            }
          }
      }
    }
  }
}
