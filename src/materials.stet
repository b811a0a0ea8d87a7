// The routes for the text that an instructor supplied. It can be added at any time, since text
// that was forgotten before the scan still mustn't count against anyone.
import error
import json { Json }
import server/http { Request, Response, SignedIn }
import server/private_rows { Private }
import server/verbs { Verbs }
import ./access { Viewer }
import ./assignments { Document }
import ./paging { Listing, Wanted }
import ./scans
import ./state { database, Material, State, Title, WorkKey }
import ./supplied { Phrases }
import ./words { Vocabulary }

pub fn add_routes(edit router: http.Router<Text>) {
  router.with(scans.whole_assignment, group => {
    group.write("POST /courses/:course/assignments/:id/materials", add)
  })

  router.read("GET /courses/:course/assignments/:id/materials", list)
}

const max_materials = 200

data NewMaterial is Json { title: Title, text: Document }
data MaterialView is Json { title: Text, text: Text }

// As in a scan, the search comes before the change. Scanned work never changes, so its answer is
// only out of date if the scan finishes in between.
fn add(
  caller: SignedIn<Text>,
  request: Request,
  course: Str,
  id: Str,
  new: NewMaterial,
) -> Response {
  discounts = database.read(request, state => {
    find_discounts(state, access.viewer_for(state, caller, course), id, new.text)
  })

  database.write(request, caller, (state, tx) => {
    viewer = access.writer_for(state, tx, course)
    is_scanned = access.assignment(state, viewer, id, :set_work).phase == :scanned
    if is_scanned and discounts is none { fail scans.changed_meanwhile() }
    if state.materials.count_under((course, id)) >= max_materials {
      fail error.conflict("an assignment has at most {max_materials} materials", code: "full")
    }

    material = Material { title: new.title, text: new.text }
    state.materials.insert((course, id, tx.new_id()), Private(course, material))
    if discounts is some(found) {
      for each in found {
        access.discount_case(edit state, viewer, each.work, each.is_supplied)
      }
    }

    http.empty(204)
  })
}

// The words of one submission that the new material accounts for.
data Discount { work: WorkKey, is_supplied: List<Bool> }

// Returns none if the assignment hasn't been scanned.
fn find_discounts(state: State, viewer: Viewer, id: Str, material: Text) -> List<Discount>? {
  if access.assignment(state, viewer, id, :set_work).phase != :scanned { return none }
  var vocabulary = Vocabulary(), discounts = List<Discount>()
  phrases = Phrases.of([material], edit vocabulary)
  for row in state.submissions.all().under((viewer.course(), id)) {
    work = access.read_submission(viewer, row.value()) else panic("an instructor reads all work")
    is_supplied = phrases.mark(vocabulary.read(work.text))
    if is_supplied.has(true) { discounts.push(Discount { work: row.key(), is_supplied }) }
  }

  discounts
}

fn list(
  caller: SignedIn<Text>,
  request: Request,
  course: Str,
  id: Str,
  wanted: Wanted,
) -> Listing<MaterialView> {
  database.read(request, state => {
    viewer = access.viewer_for(state, caller, course)
    _ = access.assignment(state, viewer, id, :see_set_up)
    rows = state.materials.all().under((course, id))
    paging.listing(rows.page(wanted.from, wanted.limit, (_, stored) => {
      material = try access.read_material(viewer, stored)
      MaterialView { title: material.title, text: material.text }
    }))
  })
}
