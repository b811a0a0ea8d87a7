import server/saved_state
import ./evidence { WorkNumber }
import ./policy { Policy }
import ./state { Assignment, Phase, Seat, Submission }

// Tries a list of two scanned assignments, which have this many submissions.
fn list_two(in_spring: Int, in_summer: Int) {
  var state = State {}
  state.seats.insert(("botany", "ivy"), Seat { name: "ivy", role: :instructor })
  runs: List<(Text, Phase, Int)> = [
    ("spring", :scanned, in_spring),
    ("summer", :scanned, in_summer),
    ("autumn", :closed, 2_000),
  ]
  for (id, phase, count) in runs {
    assignment = Assignment { title: id, policy: Policy {}, phase }
    state.assignments.insert(("botany", id), Private("botany", assignment))
    for at in 0..count {
      work = Submission { student: "student{at}", handed_in_at: Moment.epoch(), text: "Leaves" }
      state.submissions.insert(("botany", id, WorkNumber(at)), Private("botany", work))
    }
  }

  tx = saved_state.fake_tx("ivy", Moment.epoch(), 0)
  listed: List<AssignmentKey> = [("botany", "spring"), ("botany", "summer")]
  check_list(state, ("botany", "autumn"), listed, course => access.writer_for(state, tx, course))
}

test "a list has up to 2,000 submissions, besides the assignment's own" {
  list_two(1_200, 800)
  expect list_two(1_200, 801) fails error.Error { status: 409, .. }
}
