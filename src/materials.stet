// The routes for the text that an instructor supplied. It can be added at any time, since text
// that was forgotten before the scan still mustn't count against anyone.
import error
import json { Json }
import server/http { Request, Response, SignedIn }
import server/private_rows { Private }
import server/verbs { Verbs }
import ./access { Viewer }
import ./assignments { Document }
import ./matching { Suspect }
import ./paging { Listing, Wanted }
import ./scans { Basis }
import ./state { database, Material, State, Title }
import ./supplied
import ./words { Splitting }

pub fn add_routes(edit router: http.Router<Text>) {
  router.with(scans.whole_assignment, group => {
    group.write("POST /courses/:course/assignments/:id/materials", add)
  })

  router.read("GET /courses/:course/assignments/:id/materials", list)
}

const max_materials = 200

data NewMaterial is Json { title: Title, text: Document }
data MaterialView is Json { title: Text, text: Text }

// An assignment's uploads take turns, since each one's fair scan has to include all those before.
fn add(
  caller: SignedIn<Text>,
  request: Request,
  course: Str,
  id: Str,
  new: NewMaterial,
) -> Response {
  scans.in_turn(caller, request, course, id, () => add_in_turn(caller, request, course, id, new))
}

// As in a scan, the search comes before the change, which checks that its answer is still right.
fn add_in_turn(
  caller: SignedIn<Text>,
  request: Request,
  course: Str,
  id: Str,
  new: NewMaterial,
) -> Response {
  fair_scan = database.read(request, state => {
    scan_again(state, access.viewer_for(state, caller, course), id, new.text)
  })

  database.write(request, caller, (state, tx) => {
    viewer = access.writer_for(state, tx, course)
    is_scanned = access.assignment(state, viewer, id, :set_work).phase == :scanned
    if is_scanned and fair_scan?.basis != scans.basis_of(state, viewer, id) {
      fail scans.changed_meanwhile()
    }

    if state.materials.count_under((course, id)) >= max_materials {
      fail error.conflict("an assignment has at most {max_materials} materials", code: "full")
    }

    material = Material { title: new.title, text: new.text }
    state.materials.insert((course, id, tx.new_id()), Private(course, material))
    if fair_scan is some(found) {
      for left in found.changed { access.revise_case(edit state, viewer, id, left) }
    }

    http.empty(204)
  })
}

// `changed` is what's left of each case that the new material makes a difference to.
data FairScan { basis: Basis, changed: List<Suspect> }

// Runs the fair scan, which is the scan as it would have been with this material and all the rest.
// Returns none if the assignment hasn't been scanned.
fn scan_again(state: State, viewer: Viewer, id: Text, material: Text) -> FairScan? {
  // Each case is either among the changed ones, or already counts none of the supplied words.
  claim if succeeds and result is some(found) {
    every was in access.suspects(state, viewer, id) {
      found.changed.any(left => left.work == was.work)
        or counts_nothing_supplied(
          state,
          viewer,
          id,
          was,
          access.material_texts(state, viewer, id) + [material],
          access.splitting(state, viewer, id),
        )
    }
  }

  claim if succeeds and result is some(found) {
    every left in found.changed {
      counts_nothing_supplied(
        state,
        viewer,
        id,
        left,
        access.material_texts(state, viewer, id) + [material],
        access.splitting(state, viewer, id),
      )
    }
  }

  if access.assignment(state, viewer, id, :set_work).phase != :scanned { return none }
  earlier = access.suspects(state, viewer, id)
  var changed = List<Suspect>()
  if not earlier.is_empty() {
    materials = access.material_texts(state, viewer, id) + [material]
    (fair, _) = scans.read_work(state, viewer, id, materials)
    revised = fair.revise(earlier)
    prove every left in revised {
      counts_nothing_supplied(
        state,
        viewer,
        id,
        left,
        materials,
        access.splitting(state, viewer, id),
      )
    }

    for at, left in take revised {
      if left != earlier[at] { changed.push(left) }
    }
  }

  FairScan { basis: scans.basis_of(state, viewer, id), changed }
}

// Submissions are numbered from 0, so any case's number is under their count.
spec fn counts_nothing_supplied(
  state: State,
  viewer: Viewer,
  id: Text,
  left: Suspect,
  materials: [Text],
  splitting: Splitting,
) -> Bool {
  if left.work < state.submissions.count_under((viewer.course(), id)) {
    access.stored_work(state, viewer, id, left.work) is some(work)
      and every passage in left.evidence.passages {
        every at in passage.start..passage.end {
          not (left.evidence.may_count(at)
            and supplied.is_supplied_by(materials, splitting.keys_of(work.text), at, splitting))
        }
      }
  }
}

fn list(
  caller: SignedIn<Text>,
  request: Request,
  course: Str,
  id: Str,
  wanted: Wanted,
) -> Listing<MaterialView> {
  database.read(request, state => {
    viewer = access.viewer_for(state, caller, course)
    _ = access.assignment(state, viewer, id, :see_set_up)
    rows = state.materials.all().under((course, id))
    paging.listing(rows.page(wanted.from, wanted.limit, (_, stored) => {
      material = try access.read_material(viewer, stored)
      MaterialView { title: material.title, text: material.text }
    }))
  })
}
