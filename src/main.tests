// These tests run the real server on a simulated network, disk and clock.
import server/access_test { Customer }
import server/request_search
import server/scenarios { TestClient, anonymous, as_user }

fn with_server(scene: fn()) {
  scenarios.run(main, settings: ["ADMIN_NAME=admin", "ADMIN_PASSWORD=admin long secret"], scene)
}

fn sign_up(name: Str) -> TestClient {
  as_user(name)
    .with_login(anonymous().post("/join", "name={name}&password={name}+long+secret", :form))
}

fn log_in(name: Str) -> TestClient {
  as_user(name)
    .with_login(anonymous().post("/login", "name={name}&password={name}+long+secret", :form))
}

// ## Courses

test "only an administrator creates a course" with scenarios {
  with_server(() => {
    expect log_in("admin").post("/courses", `{"title":"Botany"}`).text_at("title") == "Botany"
    expect sign_up("ann").post("/courses", `{"title":"Botany"}`).status() == 403
    expect anonymous().post("/courses", `{"title":"Botany"}`).status() == 401
  })
}

// ## Every route

// The next two tests find each route by themselves. A customer here is one course.
fn set_up_customer(name: Str) -> Customer {
  Customer { people: [sign_up(name)], staff: [log_in("admin")], staff_only: ["POST /courses"] }
}

test "each route keeps courses apart" with scenarios {
  set_time_limit(5m)
  access_test.run(with_server, set_up_customer)
}

test "no sequence of requests breaks a rule" (seed: request_search.Seed) with scenarios {
  request_search.run(with_server, seed, set_up_customer)
}
