// The steps from the numbers that the matcher has for people and teams to the students themselves.
part of scan_input

pub proof fn sources_are_no_teammates(
  comparison: Scan,
  students: [Text],
  state: State,
  scope: Scope,
  teams: [Teams],
  number: Int,
  found: Evidence,
) {
  require comparison.size() == students.size and 0 <= number
  require has_stored_work(comparison, students, state, scope, teams)
  require if number < scope.own_count {
    comparison.author_of(number) is some(author) and every passage in found.passages {
      every source in passage.sources {
        comparison.author_of(source) is some(other) and matching.are_outsiders(author, other)
      }
    }
  }

  claim cites_no_teammate(state, scope, number, found, teams)
}
