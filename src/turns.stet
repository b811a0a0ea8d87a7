// Makes the requests that scan, change or list an assignment take turns.
import error
import server/http { Request, Response, SignedIn }
import server/slots
import ./access
import ./state { database }

// The limits for a route that takes a turn. They're enough for a late change that gives five of the
// largest assignments a fair scan, one after another, each with the largest list.
pub const whole_assignment = http.Options { time_limit: 1h, cpu: 60s, memory: 16 << 30 }

// This leaves a request enough of its time for the largest scans.
const longest_wait = 4m

// Calls `work` once no other request is changing this assignment or listing it, or is scanning it
// or one that lists it.
//
// Every request takes its slots for changes before those for scans, and each kind in the order of
// the ids. So no two requests can be waiting for each other.
pub fn in_turn(
  caller: SignedIn<Text>,
  request: Request,
  course: Str,
  id: Str,
  work: fn() -> Response fails error.Error,
) -> Response {
  // Only the instructor may join the queue.
  database.read(request, state => {
    _ = access.assignment(state, access.viewer_for(state, caller, course), id, :set_work)
  })

  deadline = Clock.monotonic() + longest_wait
  with_slots(:changes, [id], deadline, () => {
    listers = database.read(request, state => state.listers_of((course, id)))
    with_slots(:scans, (listers.map(key => key.1) + [id]).sorted(), deadline, work)
  })
}

// Calls `work` once no other request is changing or listing any of these assignments.
pub fn between_changes(ids: [Text], work: fn() -> Response fails error.Error) -> Response {
  with_slots(:changes, ids.sorted(), Clock.monotonic() + longest_wait, work)
}

type SlotKind = changes | scans

fn with_slots(
  kind: SlotKind,
  ids: [Text],
  deadline: MonotonicTime,
  work: fn() -> Response fails error.Error,
) -> Response {
  id = ids.first() else return work()

  // allow(may-not-terminate): each call has one id fewer, and there are at most five
  slots.run_when_free("{kind} of {id}", () => 1, deadline - Clock.monotonic(), () => {
    with_slots(kind, ids[1..], deadline, work)
  }) else fail changed_meanwhile()
}

pub fn changed_meanwhile() -> error.Error {
  error.conflict("the assignment changed meanwhile, so try again", code: "try_again")
}
