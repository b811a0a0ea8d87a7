// The routes for courses, which the provider's administrators set up.
import json { Json }
import server/http { Created, Reply, Request, Response, Staff }
import server/verbs { Verbs }
import ./state { Course, database, Title }

pub fn add_routes(edit router: http.Router<Text>) { router.write("POST /courses", create) }

data NewCourse is Json { title: Title }
data CourseView is Json { id: Text, title: Text }

fn create(admin: Staff<Text>, request: Request, new: NewCourse) -> Response {
  database.write(request, admin, (state, tx) => {
    id = tx.new_id()
    state.courses.insert(id, Course { title: new.title })
    Created(CourseView { id, title: new.title }).respond()
  })
}
