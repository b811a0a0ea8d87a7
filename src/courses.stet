// The routes for courses and the people in them, which the provider's administrators set up.
import error
import json { Json }
import server/http { Created, MaybeStaff, Reply, Request, Response, Staff }
import server/verbs { Verbs }
import ./paging { Listing, Wanted }
import ./state { Course, database, Role, Seat, Title }

pub fn add_routes(edit router: http.Router<Text>) {
  router.write("POST /courses", create)
  router.read("GET /courses", list)
  router.read("GET /courses/:course/people", list_people)
  router.write("PUT /courses/:course/people/:name", enroll)
  router.write("DELETE /courses/:course/people/:name", remove)
}

data NewCourse is Json { title: Title }
data CourseView is Json { id: Text, title: Text, role: Role? = none }

fn create(admin: Staff<Text>, request: Request, new: NewCourse) -> Response {
  database.write(request, admin, (state, tx) => {
    id = tx.new_id()
    state.courses.insert(id, Course { title: new.title })
    Created(CourseView { id, title: new.title }).respond()
  })
}

fn list(by: MaybeStaff<Text>, request: Request, wanted: Wanted) -> Listing<CourseView> {
  database.read(request, state => {
    if by.staff is not none {
      return paging.listing(state.courses.all().page(wanted.from, wanted.limit, (id, course) => {
        CourseView { id, title: course.title }
      }))
    }

    seats = state.seats.all_with_key(it => it.member, by.caller.id)
    paging.listing(seats.page(wanted.from, wanted.limit, ((id, _), seat) => {
      course = state.courses.get(id) else panic("a seat's course is never removed")
      if seat.has_access() { CourseView { id, title: course.title, role: seat.role } } else { none }
    }))
  })
}

data PersonView is Json { name: Text, role: Role, is_active: Bool }

fn person_view(seat: Seat) -> PersonView {
  PersonView { name: seat.name, role: seat.role, is_active: seat.is_active }
}

fn list_people(
  _: Staff<Text>,
  request: Request,
  course: Str,
  wanted: Wanted,
) -> Listing<PersonView> {
  database.read(request, state => {
    _ = error.found(state.courses.get(course))
    seats = state.seats.all().under(course)
    paging.listing(seats.page(wanted.from, wanted.limit, (_, seat) => person_view(seat)))
  })
}

data Enrollment is Json { role: Role }

fn enroll(
  admin: Staff<Text>,
  request: Request,
  course: Str,
  name: Str,
  new: Enrollment,
) -> Response {
  database.write(request, admin, (state, tx) => {
    _ = error.found(state.courses.get(course))
    member = tx.members.by_name(name) else fail error.not_found("no account has that name")
    if state.seats.get((course, member.id)) is some(held) and held.role != new.role {
      fail error.conflict("a person keeps one role in a course for good", code: "has_another_role")
    }

    seat = Seat { name: member.name, role: new.role }
    state.seats.put((course, member.id), seat)
    http.json_of(200, person_view(seat))
  })
}

fn remove(admin: Staff<Text>, request: Request, course: Str, name: Str) -> Response {
  database.write(request, admin, (state, tx) => {
    (member, seat) = error.found(state.seat_named(tx.members, course, name))
    state.seats.put((course, member), Seat { ..seat, is_active: false })
    tx.withhold_stored_responses(member)
    http.empty(204)
  })
}
