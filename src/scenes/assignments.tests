// Setting an assignment, and handing in work.
import tasks
import server/scenarios
import ../main { with_server }
import ./helpers { new_class, sign_up }

// ## Assignments

test "an instructor sets an assignment, which only their course sees" with scenarios {
  with_server(() => {
    class = new_class(policy: `{"reply_days":7}`)
    (ann, path) = (class.add("ann", "student"), "{class.course}/assignments")
    expect ann.get(path).json_at("items.0.policy")
      == `{"shortest_match":8,"reply_days":7,"appeal_days":14,"panel_size":3}`
    expect ann.post(path, `{"title":"Mine"}`).status() == 403
    expect sign_up("bo").get(path).status() == 404 and class.admin.get(path).status() == 404
    for policy in [`{"panel_size":2}`, `{"reply_days":0}`, `{"shortest_match":4}`] {
      expect class.instructor.post(path, `{"title":"T","policy":P}`.replace("P", policy)).status()
        == 400
    }
  })
}

test "an assignment takes up to 200 materials of up to 10,000 words" with scenarios {
  with_server(() => {
    class = new_class()
    expect class.supply("...").status() == 400 and class.supply("a ".repeat(10_001)).status() == 400
    expect class.supply("a ".repeat(10_000)).status() == 204
    for _ in 1..200 { expect class.supply("Why?").status() == 204 }
    expect class.supply("Why?").text_at("error") == "full"
    expect class.screener.get("{class.assignment}/materials").text_at("items.1.text") == "Why?"
  })
}

test "a team is made of students, and nobody is in two" with scenarios {
  with_server(() => {
    class = new_class()
    ann = class.add("ann", "student")
    for name in ["bo", "cy"] { _ = class.add(name, "student") }
    expect class.set_teams([["ann", "sam"]]).text_at("error") == "not_a_student"
    expect class.set_teams([["ann", "nobody"]]).text_at("error") == "not_a_student"
    expect class.set_teams([["ann", "bo"], ["Bo", "cy"]]).text_at("error") == "listed_twice"
    expect class.set_teams([["ANN", "bo"]]).status() == 204
    expect class.screener.get("{class.assignment}/teams").json_at("teams") == `[["ann","bo"]]`
    expect ann.get("{class.assignment}/teams").status() == 403
  })
}

// ## Submissions

test "a student hands in once, until the assignment closes" with scenarios {
  with_server(() => {
    class = new_class()
    (ann, bo) = (class.add("ann", "student"), class.add("bo", "student"))
    expect class.hand_in(ann, "Leaves are green.").status() == 201
    expect class.hand_in(ann, "Leaves are red.").text_at("error") == "already_handed_in"
    expect class.hand_in(class.screener, "Leaves are blue.").status() == 403
    class.close()
    expect class.hand_in(bo, "Leaves are late.").text_at("error") == "closed"

    for reader in [ann, class.instructor, class.screener] {
      expect reader.get("{class.assignment}/submissions/ann").text_at("text") == "Leaves are green."
    }

    for other in [bo, class.add("pat", "panelist")] {
      expect other.get("{class.assignment}/submissions/ann").status() == 404
      expect other.get("{class.assignment}/submissions").status() == 403
    }
  })
}

test "students who hand in at the same time each get one submission" with scenarios {
  with_server(() => {
    class = new_class()
    students = ["ann", "bo"].map(name => class.add(name, "student"))
    statuses = simulate(only: [], () => {
      tasks.map_index(4, i => class.hand_in(students[i % 2], "Leaves are green.").status())
    })

    expect statuses.sorted() == [201, 201, 409, 409]
    expect class.screener.get("{class.assignment}/submissions").int_at("items.size") == 2
  })
}
