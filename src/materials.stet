// The routes for the text that an instructor supplied.
import json { Json }
import server/http { Request, Response, SignedIn }
import server/verbs { Verbs }
import ./access
import ./assignments { Document }
import ./late_change
import ./paging { Listing, Wanted }
import ./state { database, Material, Title }
import ./turns

pub fn add_routes(edit router: http.Router<Text>) {
  router.with(turns.whole_assignment, group => {
    group.write("POST /courses/:course/assignments/:id/materials", add)
  })

  router.read("GET /courses/:course/assignments/:id/materials", list)
}

data NewMaterial is Json { title: Title, text: Document }
data MaterialView is Json { title: Text, text: Text }

fn add(
  caller: SignedIn<Text>,
  request: Request,
  course: Str,
  id: Str,
  new: NewMaterial,
) -> Response {
  late_change.make(caller, request, course, id, (_, _) => {
    :material(Material { title: new.title, text: new.text })
  })
}

fn list(
  caller: SignedIn<Text>,
  request: Request,
  course: Str,
  id: Str,
  wanted: Wanted,
) -> Listing<MaterialView> {
  database.read(request, state => {
    viewer = access.viewer_for(state, caller, course)
    _ = access.assignment(state, viewer, id, :see_set_up)
    rows = state.materials.all().under((course, id))
    paging.listing(rows.page(wanted.from, wanted.limit, (_, stored) => {
      material = try access.read_material(viewer, stored)
      MaterialView { title: material.title, text: material.text }
    }))
  })
}
