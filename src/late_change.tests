import server/saved_state
import ./case_view
import ./evidence { WorkNumber }
import ./hearing { Case }
import ./matching
import ./policy { Policy }
import ./state { Assignment, CaseFile, Seat, Submission }
import ./words { Splitting }

// The first splitting has nine words here, and the second has seven.
const formula = "CO₂ and H₂O make C₆H₁₂ in leaves"

// What an older release saved, when two students handed in that text.
fn scanned_long_ago(scanned_with: Splitting) -> State {
  var state = State {}, scan = matching.Scan([], 5, scanned_with, 2)
  policy = Policy { shortest_match: 5 }
  assignment = Assignment { title: "Essay", policy, phase: :scanned, scanned_with }
  state.assignments.insert(("botany", "essay"), Private("botany", assignment))
  state.seats.insert(("botany", "ivy"), Seat { name: "ivy", role: :instructor })
  state.seats.insert(("botany", "sam"), Seat { name: "sam", role: :screener })
  students: List<Text> = ["ann", "bo"]
  for at, student in students {
    work = Submission { student, handed_in_at: Moment.epoch(), text: formula }
    state.seats.insert(("botany", student), Seat { name: student, role: :student })
    state.submissions.insert(("botany", "essay", WorkNumber(at)), Private("botany", work))
    scan.add(formula, matching.Author { person: at, teams: [none] })
  }

  for found in scan.suspects() {
    case = Case(students[found.work], policy, found.evidence)
    file = CaseFile { assignment: "essay", work: found.work, group: found.group, case }
    state.cases.insert(("botany", students[found.work]), Private("botany", file))
  }

  state
}

fn viewer_named(state: State, name: Str) -> Viewer {
  access.writer_for(state, saved_state.fake_tx(name, Moment.epoch(), 0), "botany")
}

fn bos_passages(state: State) -> List<(Text, Int)> {
  (sam, now) = (viewer_named(state, "sam"), Moment.epoch())
  view = case_view.of(state, sam, "bo", access.case_file(state, sam, "bo", now), now)
  view.passages.map(passage => (passage.text, passage.words))
}

fn supply_late(edit state: State, text: Text) {
  ivy = viewer_named(state, "ivy")
  found = Change.material(Material { title: "Late", text }).run_fair_scans(state, ivy, "essay")
  fair_scan.save(edit state, ivy, "essay", found, Moment.epoch())
}

test "an older case is shown and revised by the words that its scan had" {
  var state = scanned_long_ago(:first)
  expect bos_passages(state) == [(formula, 9)]

  supply_late(edit state, "H₂O")
  expect bos_passages(state) == [(formula, 7)]
}

test "look-alike letters match only in an assignment that was scanned with them" {
  (splitting, words_left) = each((Splitting.first, 9), (Splitting.second, 7), (Splitting.third, 6))
  var state = scanned_long_ago(splitting)
  supply_late(edit state, "l\u{435}\u{430}v\u{435}\u{455}")
  expect bos_passages(state) == [(formula, words_left)]
}

test "the Turkish i's are one letter only in an assignment that was scanned with them" {
  splitting = each(Splitting.all)
  var state = scanned_long_ago(splitting)
  words_before = bos_passages(state)[0].1
  supply_late(edit state, "İN")
  expect words_before - bos_passages(state)[0].1 == if splitting == :fourth { 1 } else { 0 }
}
