import server/saved_state
import ./case_view
import ./evidence { WorkNumber }
import ./hearing { Case }
import ./matching
import ./policy { Policy }
import ./state { Assignment, CaseFile, Seat, Submission }

// The first splitting has nine words here, and the second has seven.
const formula = "CO₂ and H₂O make C₆H₁₂ in leaves"

// What a release from before the second splitting saved, when two students handed in that text.
fn scanned_long_ago() -> State {
  var state = State {}, scan = matching.Scan([], 5, :first)
  policy = Policy { shortest_match: 5 }
  assignment = Assignment { title: "Essay", policy, phase: :scanned }
  state.assignments.insert(("botany", "essay"), Private("botany", assignment))
  state.seats.insert(("botany", "ivy"), Seat { name: "ivy", role: :instructor })
  state.seats.insert(("botany", "sam"), Seat { name: "sam", role: :screener })
  students: List<Text> = ["ann", "bo"]
  for at, student in students {
    work = Submission { student, handed_in_at: Moment.epoch(), text: formula }
    state.seats.insert(("botany", student), Seat { name: student, role: :student })
    state.submissions.insert(("botany", "essay", WorkNumber(at)), Private("botany", work))
    scan.add(formula, none)
  }

  for found in scan.suspects() {
    case = Case(students[found.work], policy, found.evidence)
    file = CaseFile { assignment: "essay", work: found.work, group: found.group, case }
    state.cases.insert(("botany", students[found.work]), Private("botany", file))
  }

  state
}

fn viewer_named(state: State, name: Str) -> Viewer {
  access.writer_for(state, saved_state.fake_tx(name, Moment.epoch(), 0), "botany")
}

fn bos_passages(state: State) -> List<(Text, Int)> {
  (sam, now) = (viewer_named(state, "sam"), Moment.epoch())
  view = case_view.of(state, sam, "bo", access.case_file(state, sam, "bo", now), now)
  view.passages.map(passage => (passage.text, passage.words))
}

test "an older case is shown and revised by the words that its scan had" {
  var state = scanned_long_ago()
  expect bos_passages(state) == [(formula, 9)]

  ivy = viewer_named(state, "ivy")
  fair = scan_again(state, ivy, "essay", "H₂O") else panic("it was scanned")
  for left in fair.changed { access.revise_case(edit state, ivy, "essay", left) }
  expect bos_passages(state) == [(formula, 7)]
}
