// Comparing work with that of the earlier assignments on a list.
import json
import tasks
import server/scenarios { kill, start, wait }
import ../main { with_server }
import ./helpers {
  Class, give_role, leaves_question, list_of, log_in, naming_message, new_class, on_pigment,
  on_seeds, refusal_in, two_courses,
}

// ## The list

test "a list of earlier assignments starts empty, keeps its order and is replaced" with scenarios {
  with_server(() => {
    (e, a) = two_courses([])
    f = a.another()
    for class in [e, f] { class.collect_and_scan([]) }
    expect a.list() == `{"assignments":[]}`
    lists: List<List<Class>> = [[f, e], [e, f], [f], []]
    for listed in lists {
      expect a.set_list(listed).status() == 204 and a.list() == list_of(listed)
      expect a.instructor.get("{a.assignment}/earlier").body == list_of(listed)
    }
  })
}

test "a list that's refused changes nothing" with scenarios {
  with_server(() => {
    (e, a) = two_courses([])
    other = new_class(prefix: "other.")
    five = [e] + List.filled_by(4, _ => e.another())
    for class in five + [other] { class.collect_and_scan([]) }
    expect a.set_list(five[..4]).status() == 204 and a.set_list([e]).status() == 204

    unknown = a.set_list([Class { ..e, assignment: "missing" }])
    expect unknown.status() == 404 and a.set_list([e, other]).body == unknown.body
    expect give_role(a.admin, other.course, "ivy", "screener").status() == 200
    long = "x".repeat(40_000)
    for hidden in [
      other,
      other.another(),
      Class { ..e, course: long },
      Class { ..e, assignment: long },
    ] {
      refused = a.set_list([hidden])
      expect refused.status() == 404 and refused.body == unknown.body
    }

    expect refusal_in(a.set_list([a])) == "409 not_scanned"
    expect refusal_in(a.set_list([e, e])) == "400 listed_twice"
    expect refusal_in(a.set_list(five)) == "409 full"
    expect a.screener.put("{a.assignment}/earlier", list_of([])).status() == 403
    for role in ["student", "panelist"] {
      expect a.add(role, role).get("{a.assignment}/earlier").status() == 403
    }

    expect a.admin.delete("{e.course}/people/ivy").status() == 204
    expect a.set_list([e]).body == unknown.body
    a.close()
    expect a.scan().status() == 200 and refusal_in(a.set_list([])) == "409 scanned"
    expect a.list() == list_of([e])
  })
}

test "an assignment is on at most four lists" with scenarios {
  with_server(() => {
    (e, fifth) = two_courses([])
    e.collect_and_scan([])
    four = List.filled_by(4, _ => fifth.another())
    for class in four { expect class.set_list([e]).status() == 204 }
    expect refusal_in(fifth.set_list([e])) == "409 full" and fifth.list() == list_of([])
    expect four[0].set_list([e]).status() == 204
    expect four[1].set_list([]).status() == 204

    statuses = simulate(only: [], () => {
      tasks.map_index(2, n => (if n == 0 { fifth } else { four[1] }).set_list([e]).status())
    })

    expect statuses.sorted() == [204, 409]
  })
}

test "a list that arrives with the scan is either scanned or refused" with scenarios {
  with_server(() => {
    (e, a) = two_courses(["ann", "eve"])
    e.collect_and_scan([("eve", on_pigment)])
    a.collect([("ann", on_pigment)])
    (listed, scanned) = simulate(only: [], () => tasks.all(() => a.set_list([e]), () => a.scan()))
    if listed.status() == 204 {
      expect scanned.int_at("cases") == 1 and a.list() == list_of([e])
    } else {
      expect refusal_in(listed) == "409 scanned"
      expect scanned.int_at("cases") == 0 and a.list() == list_of([])
    }
  })
}

// ## Earlier sources

// An earlier source as staff are sent it.
fn Class.source_json(self, name: Str) -> Text {
  json.object()
    .put("student", name)
    .put("handed_in", "earlier")
    .put("course", @entry().course)
    .put("assignment", @entry().assignment)
    .finish()
}

test "earlier work is a source, whose author and course only staff see" with scenarios {
  with_server(() => {
    (e, a) = two_courses(["eve", "ann", "bo"])
    ann = a.student("ann")
    e.collect_and_scan([("eve", on_pigment)])
    a.collect([("ann", on_pigment), ("bo", on_seeds)])
    expect a.set_list([e]).status() == 204
    if each(false, true) {
      expect a.admin.delete("{e.course}/people/ivy").status() == 204
    }

    expect a.scan().body == `{"cases":1,"groups":1}`
    anns_case = a.case_of("ann")
    expect naming_message(a.notify(anns_case, [0], "Ask eve.")).contains("eve")
    expect a.uphold(ann, anns_case) == 12
    if each(false, true) {
      kill()
      start([])
    }

    expect a.tallies("ann") == [(12, 2, ["eve"])] and a.list() == list_of([e])
    for staff in [a.screener, log_in("pat")] {
      expect staff.get(anns_case).json_at("passages.0.sources") == "[{e.source_json("eve")}]"
    }

    seen = ann.get(anns_case)
    expect seen.json_at("passages.0.sources") == `[{"student":"Student 1","handed_in":"earlier"}]`
    expect seen.text_at("ruling.findings.0.outcome") == "upheld"
    for hidden in ["eve", e.entry().course, e.entry().assignment] {
      expect not seen.contains(hidden)
    }

    expect e.group_lines().is_empty()
    expect a.screener.get("{e.assignment}/submissions/eve").status() == 404
    expect a.screener.get("{a.assignment}/submissions/eve").status() == 404
  })
}

test "an earlier submission links cases, but a match between two links nothing" with scenarios {
  with_server(() => {
    // Eve and Fay share a sentence. Ann and Cy copy other parts of Eve's, and Bo part of Fay's.
    (e, a) = two_courses(["eve", "fay", "ann", "bo", "cy"])
    e.collect_and_scan([
      ("eve", "{on_pigment} {on_seeds}"),
      ("fay", "{on_seeds} {leaves_question}"),
    ])
    essays: List<(Text, Text)> = [
      ("ann", on_pigment),
      ("bo", leaves_question),
      ("cy", "light and reflects the rest. Seeds wait under"),
    ]
    a.collect_and_scan(essays, [e])
    expect a.group_lines() == ["ann screening 12, cy screening 8", "bo screening 13"]
    expect a.tallies("ann") == [(12, 2, ["eve"])] and a.tallies("cy") == [(8, 2, ["eve"])]
    expect a.tallies("bo") == [(13, 2, ["fay"])]
    expect e.group_lines() == ["eve screening 10, fay screening 10"]
    expect e.tallies("eve") == [(10, 2, ["fay"])] and e.tallies("fay") == [(10, 2, ["eve"])]
  })
}

test "my own work and my teammates' aren't my sources, but teams don't chain" with scenarios {
  with_server(() => {
    (e, a) = two_courses(["ann", "eve", "bo"])
    expect e.set_teams([["ann", "eve"]]).status() == 204
      and a.set_teams([["ann", "bo"]]).status() == 204
    e.collect_and_scan([("ann", on_pigment), ("eve", on_pigment)])
    a.collect_and_scan([("ann", on_pigment), ("bo", on_pigment)], [e])
    expect a.group_lines() == ["bo screening 12"] and a.tallies("bo") == [(12, 4, ["eve"])]
  })
}

test "an earlier team excuses only the work of its own assignment" with scenarios {
  with_server(() => {
    (e, a) = two_courses(["ann", "eve"])
    f = e.another()
    expect e.set_teams([["ann", "eve"]]).status() == 204
    for class in [e, f] { class.collect_and_scan([("eve", on_pigment)]) }
    a.collect_and_scan([("ann", on_pigment), ("eve", on_pigment)], [e, f])
    expect a.screener.get(a.case_of("ann")).json_at("passages.0.sources")
      == `[F,{"student":"eve","handed_in":"after"}]`.replace("F", f.source_json("eve"))
    expect a.tallies("eve") == [(12, 4, ["ann"])]
  })
}

test "earlier work is matched by the later assignment's policy" with scenarios {
  with_server(() => {
    (spring, a) = two_courses(["eve", "ann"])
    e = spring.another(`{"shortest_match":50}`)
    e.collect_and_scan([("eve", on_pigment)])
    a.collect_and_scan([("ann", on_pigment)], [e])
    expect e.supply("Their pigment").status() == 204 and a.group_lines() == ["ann screening 10"]
  })
}

test "a listed assignment's material is supplied in all the work" with scenarios {
  with_server(() => {
    (e, a) = two_courses(["eve", "ann", "bo", "cy"])
    answer = "{leaves_question} {on_pigment}"
    expect e.supply(leaves_question).status() == 204
    e.collect_and_scan([("eve", answer)])
    a.collect_and_scan([("ann", answer), ("bo", leaves_question), ("cy", leaves_question)], [e])
    expect a.group_lines() == ["ann screening 12"] and a.tallies("ann") == [(12, 2, ["eve"])]
    expect "{a.screener.get(a.case_of("ann")).text_at("passages.0.text")}." == on_pigment
  })
}

test "a listed assignment's own list isn't followed, and each submission has its own alias"
    with scenarios {
  with_server(() => {
    (e, a) = two_courses(["eve", "gil", "fay", "ann"])
    (f, b) = (e.another(), a.another())
    e.collect_and_scan([("eve", on_pigment), ("gil", on_seeds)])
    f.collect_and_scan([("fay", on_pigment), ("eve", on_pigment)], [e])
    a.collect_and_scan([("ann", "{on_pigment} {on_seeds}")], [f])
    expect a.tallies("ann") == [(12, 3, ["fay", "eve"])]

    b.collect_and_scan([("ann", "{on_pigment} {on_seeds}")], [f, e])
    expect b.tallies("ann") == [(12, 4, ["fay", "eve", "eve"]), (10, 2, ["gil"])]
    expect b.notify(b.case_of("ann"), [0, 1]).json_at("passages.0.sources")
      == "[{f.source_json("fay")},{f.source_json("eve")},{e.source_json("eve")}]"
    opened = a.student("ann").post("{b.case_of("ann")}/open", "")
    for n, at in ["0.sources.0", "0.sources.1", "0.sources.2", "1.sources.0"] {
      expect opened.text_at("passages.{at}.student") == "Student {n + 1}"
    }
  })
}

// ## Late changes

test "late material reaches a later course that the caller doesn't teach" with scenarios {
  with_server(() => {
    (e, a) = two_courses(["eve", "ann", "bo"])
    (ann, answer) = (a.student("ann"), "{leaves_question} {on_pigment}")
    e.collect_and_scan([("eve", answer)])
    a.collect_and_scan([("ann", answer), ("bo", leaves_question)], [e])
    expect a.uphold(ann, a.case_of("ann")) == 25

    ida = e.add("ida", "instructor")
    added = Class { ..e, instructor: ida }.supply(leaves_question)
    expect added.status() == 204 and added.body == ""
    revised = ann.get(a.case_of("ann"))
    expect revised.text_at("ruling.findings.0.outcome") == "upheld"
    expect revised.int_at("ruling.copied_words") == 12 and a.tallies("ann") == [(12, 2, ["eve"])]
    expect a.group_lines() == ["ann ruled 12", "bo void 0"]
    for path in [a.case_of("ann"), "{a.assignment}/earlier"] {
      expect ida.get(path).status() == 404
    }
  })
}

test "a late team reaches later cases, and late material never reaches earlier ones"
    with scenarios {
  with_server(() => {
    (e, a) = two_courses(["ann", "eve"])
    ann = a.student("ann")
    e.collect_and_scan([("ann", on_pigment), ("eve", on_pigment)])
    earlier_case = e.screener.get(e.case_of("eve")).body
    a.collect_and_scan([("ann", on_pigment)], [e])
    expect a.tallies("ann") == [(12, 3, ["eve"])] and a.uphold(ann, a.case_of("ann")) == 12

    change = each("earlier team", "later team", "later material")
    if change == "earlier team" {
      expect e.set_teams([["ann", "eve"]]).status() == 204
      expect e.group_lines() == ["ann void 0", "eve void 0"]
    } else {
      reply = if change == "later team" {
        a.set_teams([["ann", "eve"]])
      } else {
        a.supply(on_pigment)
      }

      expect reply.status() == 204 and e.group_lines() == ["ann screening 12, eve screening 12"]
      expect e.screener.get(e.case_of("eve")).body == earlier_case
    }

    expect a.group_lines() == ["ann void 0"]
    expect ann.get(a.case_of("ann")).text_at("ruling.findings.0.outcome") == "set_aside"
  })
}

test "whatever fails during a late change, it reaches both assignments or neither" with scenarios {
  set_time_limit(2m)
  with_server(() => {
    (e, a) = two_courses(["ann", "eve"])
    is_team = each(false, true)
    e.collect_and_scan([("ann", on_pigment), ("eve", on_pigment)])
    a.collect_and_scan([("ann", on_pigment)], [e])
    reply =
      simulate(() => if is_team { e.set_teams([["ann", "eve"]]) } else { e.supply(on_pigment) })
    is_saved = e.teams() != "[]" or e.screener.get("{e.assignment}/materials").contains(on_pigment)
    if reply.end is :status(204) { expect is_saved }
    if is_saved {
      expect e.group_lines() + a.group_lines() == ["ann void 0", "eve void 0", "ann void 0"]
    } else {
      expect e.group_lines() == ["ann screening 12, eve screening 12"]
      expect a.group_lines() == ["ann screening 12"]
    }
  })
}

test "late changes to an assignment and to two that it lists are all taken together"
    with scenarios {
  with_server(() => {
    (e, a) = two_courses(["ann", "eve", "fay"])
    f = e.another()
    e.collect_and_scan([("eve", "{on_pigment} Also: {leaves_question}")])
    f.collect_and_scan([("fay", "{on_seeds} Then: {on_pigment}")], [e])
    a.collect_and_scan([("ann", "{on_pigment} {on_seeds} {leaves_question}")], [f, e])
    replies = simulate(only: [], () => tasks.map_index(3, n => match n {
      0 => e.supply(on_pigment)
      1 => f.set_teams([["ann", "fay"]])
      else => a.supply(leaves_question)
    }))

    expect replies.map(reply => reply.status()) == [204, 204, 204]
    expect a.group_lines() == ["ann void 0"] and f.group_lines() == ["fay void 0"]
  })
}

test "late material is never missed by a list and a scan that arrive with it" with scenarios {
  with_server(() => {
    (e, a) = two_courses(["ann", "eve"])
    answer = "{leaves_question} {on_pigment}"
    e.collect_and_scan([("eve", answer)])
    a.collect([("ann", answer)])
    if each(false, true) { expect a.set_list([e]).status() == 204 }
    (added, (listed, scanned)) = simulate(only: [], () => {
      tasks.all(() => e.supply(leaves_question), () => (a.set_list([e]), a.scan()))
    })

    expect added.status() == 204 and listed.status() == 204 and scanned.status() == 200
    expect a.tallies("ann") == [(12, 2, ["eve"])]
  })
}
