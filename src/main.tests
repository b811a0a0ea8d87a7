// These tests run the real server on a simulated network, disk and clock.
import json
import server/access_test { Customer }
import server/request_search
import server/scenarios { Reply, TestClient, anonymous, as_user }

fn with_server(scene: fn()) {
  scenarios.run(main, settings: ["ADMIN_NAME=admin", "ADMIN_PASSWORD=admin long secret"], scene)
}

fn sign_up(name: Str) -> TestClient {
  as_user(name)
    .with_login(anonymous().post("/join", "name={name}&password={name}+long+secret", :form))
}

fn log_in(name: Str) -> TestClient {
  as_user(name)
    .with_login(anonymous().post("/login", "name={name}&password={name}+long+secret", :form))
}

// Creates a course, and returns its path.
fn new_course(admin: TestClient, title: Str) -> Text {
  id = admin.post("/courses", json.object().put("title", title).finish()).text_at("id")
  "/courses/{id}"
}

fn give_role(admin: TestClient, course: Str, name: Str, role: Str) -> Reply {
  admin.put("{course}/people/{name}", json.object().put("role", role).finish())
}

fn enroll(admin: TestClient, course: Str, name: Str, role: Str) -> TestClient {
  person = sign_up(name)
  expect give_role(admin, course, name, role).status() == 200
  person
}

// ## Courses

test "only an administrator creates a course" with scenarios {
  with_server(() => {
    expect log_in("admin").post("/courses", `{"title":"Botany"}`).text_at("title") == "Botany"
    expect sign_up("ann").post("/courses", `{"title":"Botany"}`).status() == 403
    expect anonymous().post("/courses", `{"title":"Botany"}`).status() == 401
  })
}

test "people list their own courses, and an administrator lists them all" with scenarios {
  with_server(() => {
    admin = log_in("admin")
    (botany, _) = (new_course(admin, "Botany"), new_course(admin, "Zoology"))
    listed = enroll(admin, botany, "ann", "student").get("/courses")
    expect listed.int_at("items.size") == 1 and listed.text_at("items.0.role") == "student"

    first = admin.get("/courses?limit=1")
    expect first.text_at("items.0.title") == "Botany"
    expect admin.get("/courses?from={first.text_at("next")}").text_at("items.0.title") == "Zoology"
  })
}

test "someone who has left can come back, but not in another role" with scenarios {
  with_server(() => {
    admin = log_in("admin")
    course = new_course(admin, "Botany")
    sam = enroll(admin, course, "sam", "screener")
    expect admin.delete("{course}/people/Sam").status() == 204
    expect sam.get("/courses").int_at("items.size") == 0
    expect admin.get("{course}/people").json_at("items.0")
      == `{"name":"sam","role":"screener","is_active":false}`

    expect give_role(admin, course, "sam", "panelist").text_at("error") == "has_another_role"
    expect give_role(admin, course, "sam", "screener").status() == 200
    expect sam.get("/courses").int_at("items.size") == 1
    expect give_role(admin, course, "nobody", "student").status() == 404
    expect give_role(admin, "/courses/missing", "sam", "student").status() == 404
  })
}

// ## Every route

// The next two tests find each route by themselves. A customer here is one course.
fn set_up_customer(name: Str) -> Customer {
  admin = log_in("admin")
  course = new_course(admin, "{name} course")
  Customer {
    people: [enroll(admin, course, "{name}ivy", "instructor")],
    staff: [admin],
    staff_only: ["POST /courses", "/courses/:course/people/*"],
  }
}

test "each route keeps courses apart" with scenarios {
  set_time_limit(5m)
  access_test.run(with_server, set_up_customer)
}

test "no sequence of requests breaks a rule" (seed: request_search.Seed) with scenarios {
  request_search.run(with_server, seed, set_up_customer)
}
