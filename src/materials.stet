// The routes for the text that an instructor supplied. It can be added at any time, since text
// that was forgotten before the scan still mustn't count against anyone.
import error
import json { Json }
import server/http { Request, Response, SignedIn }
import server/private_rows { Private }
import server/verbs { Verbs }
import ./access { Scope, Viewer }
import ./assignments { Document }
import ./fair_scan { FairScan }
import ./paging { Listing, Wanted }
import ./scans
import ./state { database, Material, State, Title }
import ./turns

pub fn add_routes(edit router: http.Router<Text>) {
  router.with(turns.whole_assignment, group => {
    group.write("POST /courses/:course/assignments/:id/materials", add)
  })

  router.read("GET /courses/:course/assignments/:id/materials", list)
}

// The first is lower, so that there's always room for what was forgotten.
const max_before_scan = 200
const max_in_all = 400

data NewMaterial is Json { title: Title, text: Document }
data MaterialView is Json { title: Text, text: Text }

// An assignment's uploads take turns, since each one's fair scan has to include all those before.
fn add(
  caller: SignedIn<Text>,
  request: Request,
  course: Str,
  id: Str,
  new: NewMaterial,
) -> Response {
  turns.in_turn(caller, request, course, id, () => add_in_turn(caller, request, course, id, new))
}

// As in a scan, the search comes before the change, which checks that its answer is still right.
fn add_in_turn(
  caller: SignedIn<Text>,
  request: Request,
  course: Str,
  id: Str,
  new: NewMaterial,
) -> Response {
  found = database.read(request, state => {
    scan_again(state, access.viewer_for(state, caller, course), id, new.text)
  })

  database.write(request, caller, (state, tx) => {
    viewer = access.writer_for(state, tx, course)
    is_scanned = access.assignment(state, viewer, id, :set_work).phase == :scanned
    most = if is_scanned { max_in_all } else { max_before_scan }
    if state.materials.count_under((course, id)) >= most {
      fail error.conflict("an assignment has at most {most} materials", code: "full")
    }

    if is_scanned { fair_scan.save(edit state, viewer, id, found, tx.now) }
    material = Material { title: new.title, text: new.text }
    state.materials.insert((course, id, tx.new_id()), Private(course, material))
    http.empty(204)
  })
}

// Runs each fair scan that this material calls for. There are none until the assignment is scanned.
fn scan_again(state: State, viewer: Viewer, id: Text, material: Text) -> List<FairScan> {
  access.scopes_to_revise(state, viewer, id).map(scope => scan_with(state, scope, material))
}

// Runs a fair scan with this material and all the rest.
fn scan_with(state: State, scope: Scope, material: Text) -> FairScan {
  spec suspects = scope.suspects(state)
  claim result.discounts(suspects, state, scope, scope.material_texts(state) + [material])
  claim result.spares_teams(suspects, state, scope, scope.teams(state))

  fair_scan.run(state, scope, scope.material_texts(state) + [material], scope.teams(state))
}

fn list(
  caller: SignedIn<Text>,
  request: Request,
  course: Str,
  id: Str,
  wanted: Wanted,
) -> Listing<MaterialView> {
  database.read(request, state => {
    viewer = access.viewer_for(state, caller, course)
    _ = access.assignment(state, viewer, id, :see_set_up)
    rows = state.materials.all().under((course, id))
    paging.listing(rows.page(wanted.from, wanted.limit, (_, stored) => {
      material = try access.read_material(viewer, stored)
      MaterialView { title: material.title, text: material.text }
    }))
  })
}
