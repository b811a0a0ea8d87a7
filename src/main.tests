// Starts the real server for the scenes in scenes/, and has the tests that find every route by
// themselves.
import server/access_test { Customer }
import server/request_search
import server/scenarios { TestClient }
import ./scenes/helpers {
  add_to, appeal_against, copies, deny, new_class, on_light, on_roots, short_matches,
  short_matches_panel_of_three, vote,
}

pub fn with_server(scene: fn()) {
  scenarios.run(main, settings: ["ADMIN_NAME=admin", "ADMIN_PASSWORD=admin long secret"], scene)
}

// A customer here is one course.
fn set_up_customer(name: Str) -> Customer {
  names = ["ann", "bo", "cy", "di"].map(first => "{name}{first}")
  class = new_class(names, short_matches_panel_of_three, name)
  students = class.students.values()
  spare = class.add("{name}ida", "instructor")
  _ = class.supply("{name} asks why")
  _ = class.set_teams([["{name}ann", "{name}bo"], ["{name}cy", "{name}di"]])
  for student in students[..3] {
    _ = class.hand_in(student, "{name} says that leaves are green")
  }

  _ = class.screener.get("{class.assignment}/submissions/{name}ann")

  // In the quiz, every student has the same two passages.
  quiz = class.another(title: "{name} quiz")
  quiz.collect(List.filled_by(4, n => (names[n], "{on_light}, says {name}. {n} {n}. {on_roots}")))
  expect quiz.scan().status() == 200 and quiz.groups().int_at("groups.size") == 1
  unanswered = class.another()
  unanswered.close()
  expect unanswered.scan().status() == 200 and class.set_list([quiz, unanswered]).status() == 204
  (pat, pia) = (class.add("{name}pat", "panelist"), class.add("{name}pia", "panelist"))
  case = quiz.case_of(names[0])
  _ = quiz.notify(quiz.case_of(names[1]), [0])
  expect add_to(quiz.screener, quiz.case_of(names[1]), [1]).status() == 200
  quiz.bring_to_hearing(students[0], case, [0, 1])
  _ = vote(pat, case, [0, 1], [])
  _ = appeal_against(students[0], case, [0, 1])
  _ = vote(pia, case, [0], [1])
  _ = quiz.screener.get("{quiz.course}/cases")
  _ = quiz.dismiss(quiz.case_of(names[3]))
  Customer {
    people: [class.instructor, class.screener, pat, pia, students[0]],
    leavers: [(spare, class.admin.new_request("DELETE", "{class.course}/people/{name}ida", ""))],
    staff: [class.admin],
    staff_only: ["POST /courses", "/courses/:course/people/*"],
  }
}

test "each route keeps courses apart" with scenarios {
  set_time_limit(5m)
  access_test.run(with_server, set_up_customer)
}

test "no sequence of requests breaks a rule" (seed: request_search.Seed) with scenarios {
  set_time_limit(5m)

  // The next test's search gets these to save.
  request_search.run(with_server, seed, set_up_customer, except: [
    "POST /courses/:course/cases/:id/notice",
    "POST /courses/:course/cases/:id/notice/passages",
    "POST /courses/:course/cases/:id/open",
    "POST /courses/:course/cases/:id/reply",
    "POST /courses/:course/cases/:id/ballots",
    "POST /courses/:course/cases/:id/appeal",
  ])
}

// The search can't follow a new case's id, so it seldom takes one far. This leaves a case waiting
// for each step: a notice, an addition, opening it, a reply, a ballot, an appeal and its ballot.
fn set_up_hearings(name: Str) -> Customer {
  names = List.filled_by(4, n => "{name}student{n}")
  (yan, zed, xia) = ("{name}yan", "{name}zed", "{name}xia")
  class = new_class(names + [yan, zed, xia], short_matches, name)
  students = names.map(each => class.student(each))
  (pat, pia) = (class.add("{name}pat", "panelist"), class.add("{name}pia", "panelist"))
  essays = List.filled_by(4, n => (names[n], "{on_light}. {n}. {on_roots}"))
  class.collect(essays + copies(on_light, [yan, zed]) + [(xia, "{on_light}. Also. {on_roots}")])
  expect class.scan().status() == 200 and class.notify(class.case_of(yan), [0]).status() == 200
  _ = class.student(yan).get("{class.course}/cases")
  expect class.notify(class.case_of(xia), [0]).status() == 200
  for n, student in students {
    case = class.case_of(names[n])
    expect class.notify(case, [0]).status() == 200
    expect add_to(class.screener, case, [1]).status() == 200
    expect student.post("{case}/open", "").status() == 200
    if n >= 1 { expect deny(student, case, [0, 1]).status() == 200 }
    if n >= 2 { expect vote(pat, case, [0, 1], []).status() == 200 }
    if n >= 3 { expect appeal_against(student, case, [0, 1]).status() == 200 }
  }

  expect class.supply("Deep soil").status() == 204
  others: List<TestClient> = [class.instructor, class.screener, pat, pia, class.student(yan)]
  Customer { people: others + students }
}

// A run takes about 20 s, so this has fewer seeds than the library's 128.
type HearingSeed = u8 where it < 32

test "no sequence of requests breaks a rule in a hearing" (seed: HearingSeed) with scenarios {
  set_time_limit(5m)

  // The last test's search gets these to save.
  request_search.run(with_server, seed, set_up_hearings, except: [
    "POST /courses",
    "PUT /courses/:course/people/:name",
    "DELETE /courses/:course/people/:name",
    "PUT /courses/:course/assignments/:id/teams",
  ])
}
