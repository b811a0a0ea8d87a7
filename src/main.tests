// These tests run the real server on a simulated network, disk and clock.
import json { Json }
import random
import tasks
import server/access_test { Customer }
import server/request_search
import server/scenarios {
  Reply, TestClient, anonymous, as_user, count_writes_containing, day, kill, start, wait,
}
import ./plain_cases { PlainClass }
import ./scenes/helpers {
  Class, Pair, add_to, anns_line, appeal_against, around_question, bos_line, closed_class, copies,
  deny, give_role, leaves_question, list_of, log_in, naming_message, new_class, on_light,
  on_pigment, on_roots, on_seeds, pair_with_two_passages, refusal_in, scanned_class, short_matches,
  short_matches_panel_of_three, two_courses, vote,
}

pub fn with_server(scene: fn()) {
  scenarios.run(main, settings: ["ADMIN_NAME=admin", "ADMIN_PASSWORD=admin long secret"], scene)
}

// ## Late material

test "material that's added after a ruling is taken out of every case" with scenarios {
  with_server(() => {
    Pair { class, bo, anns_case, bos_case, .. } = pair_with_two_passages(short_matches)
    class.bring_to_hearing(bo, bos_case, [0, 1])
    expect vote(class.add("pat", "panelist"), bos_case, [0, 1], []).int_at("ruling.copied_words")
      == 15

    expect class.supply("Remember that leaves catch the light with green pigment.").status() == 204
    expect class.supply("Deep soil").status() == 204
    revised = bo.get(bos_case)
    expect revised.text_at("ruling.findings.0.outcome") == "set_aside"
    expect revised.json_at("passages.1.supplied") == `["deep soil"]`
    expect revised.int_at("ruling.copied_words") == 6
    expect class.notify(anns_case, [0]).text_at("error") == "wrong_passages"
  })
}

test "material that's accepted during a scan is never missed" with scenarios {
  with_server(() => {
    class = closed_class(copies(on_light), short_matches)
    (scanned, added) =
      simulate(only: [], () => tasks.all(() => class.scan(), () => class.supply(on_light)))
    live = class.screener.get("{class.course}/cases?stage=screening").int_at("items.size")
    expect scanned.status() == 200 and added.status() == 204 and live == 0
  })
}

test "those who share only a late question are neither sources nor in the group" with scenarios {
  with_server(() => {
    others = List.filled_by(12, n => "s{(n + 1).zero_pad(2)}")
    answer = "{leaves_question} {on_pigment}"
    class = scanned_class(others.map(name => (name, "{leaves_question} {name}")) + copies(answer))
    expect class.supply(leaves_question).status() == 204
    if each(false, true) {
      kill()
      start([])
    }

    expect class.tallies("bo") == [(12, 2, ["ann"])]
    bos_case = class.case_of("bo")
    seen = class.screener.get(bos_case)
    expect "{seen.text_at("passages.0.text")}." == answer
    expect seen.json_at("passages.0.sources") == `[{"student":"ann","handed_in":"before"}]`
    expect class.screener.get(class.case_of("ann")).json_at("passages.0.sources")
      == `[{"student":"bo","handed_in":"after"}]`
    expect class.group_lines()
      == others.map(name => "{name} void 0") + ["ann screening 12, bo screening 12"]

    expect class.notify(bos_case, [0], "Ask s03.").text_at("error") == "names_a_student"
    expect class.notify(bos_case, [0]).status() == 200
    expect class.student("bo").post("{bos_case}/open", "").json_at("passages.0.sources")
      == `[{"student":"Student 1","handed_in":"before"}]`
  })
}

test "a finding is set aside if only a late question made its words a match" with scenarios {
  with_server(() => {
    class = scanned_class([
      ("ann", "I will answer this one. {leaves_question} Chlorophyll is why."),
      ("bo", "Here goes. {leaves_question} It is because they reflect green light."),
      ("cy", "I will answer this one. {leaves_question} It is because of a pigment."),
    ])
    (cy, cys_case) = (class.student("cy"), class.case_of("cy"))
    expect class.uphold(cy, cys_case) == 21

    expect class.supply(leaves_question).status() == 204
    expect class.tallies("cy") == [(0, 1, [])]
    revised = cy.get(cys_case)
    expect revised.text_at("ruling.findings.0.outcome") == "set_aside"
    expect revised.int_at("ruling.copied_words") == 0
    expect class.group_lines() == ["ann void 0", "bo void 0", "cy void 0"]
  })
}

test "a finding keeps just the words that match without a late question" with scenarios {
  with_server(() => {
    class = scanned_class([
      ("ann", "I will answer this one. {leaves_question} Chlorophyll is why."),
      ("bo", "Here goes. {leaves_question} {on_pigment}"),
      ("cy", "I will answer this one. {leaves_question} {on_pigment}"),
    ])
    (cy, cys_case) = (class.student("cy"), class.case_of("cy"))
    expect class.uphold(cy, cys_case) == 30

    expect class.supply(leaves_question).status() == 204
    expect class.tallies("cy") == [(12, 2, ["bo"])]
    revised = cy.get(cys_case)
    expect revised.text_at("ruling.findings.0.outcome") == "upheld"
    expect revised.int_at("ruling.copied_words") == 12
    expect revised.int_at("passages.0.supplied.size") == 1
    expect "{revised.text_at("passages.0.supplied.0")}." == leaves_question
    expect class.group_lines() == ["ann void 0", "bo screening 12, cy ruled 12"]
  })
}

test "a match may run across a late question" with scenarios {
  with_server(() => {
    class = scanned_class(copies(around_question))
    expect class.supply(leaves_question).status() == 204
    expect class.tallies("ann") == [(8, 2, ["bo"])] and class.tallies("bo") == [(8, 2, ["ann"])]
    expect class.group_lines() == ["ann screening 8, bo screening 8"]
  })
}

test "a teammate's match doesn't keep a passage standing after a late question" with scenarios {
  with_server(() => {
    essays: List<(Text, Text)> = [
      ("ann", around_question),
      ("bo", around_question),
      ("cy", "Plants look green outdoors. {leaves_question}"),
      ("dee", "{leaves_question} Pigment reflects that light."),
    ]
    class = scanned_class(essays, teams: [["ann", "bo"]])
    expect class.supply(leaves_question).status() == 204
    for (name, _) in essays { expect class.tallies(name) == [(0, 1, [])] }
    expect class.group_lines() == ["ann void 0", "bo void 0", "cy void 0", "dee void 0"]
  })
}

fn around_line(line: Str) -> Text {
  "Plants look green outdoors. {leaves_question} {line} Pigment reflects that light."
}

test "more material never brings back a word or joins groups" with scenarios {
  with_server(() => {
    class = scanned_class([("ann", around_line(anns_line)), ("bo", around_line(bos_line))])
    expect class.tallies("ann") == [(17, 2, ["bo"])] and class.tallies("bo") == [(17, 2, ["ann"])]
    materials: List<Text> = [leaves_question, "{anns_line}\n{bos_line}"]
    for material in materials {
      expect class.supply(material).status() == 204
      expect class.tallies("ann") == [(0, 1, [])] and class.tallies("bo") == [(0, 1, [])]
      expect class.group_lines() == ["ann void 0", "bo void 0"]
    }
  })
}

test "late materials that arrive together are all taken, and none is missed" with scenarios {
  with_server(() => {
    // Either material alone leaves Cy a match, and a group with the other student.
    class = scanned_class([
      ("ann", "{on_light}. {anns_line}"),
      ("bo", "{on_roots}. {bos_line}"),
      ("cy", "{on_light}. {anns_line} Then: {on_roots}. {bos_line}"),
    ])
    cys_case = class.case_of("cy")
    (first, second, notice) = simulate(
      only: [],
      () => tasks.all(
        () => class.supply(anns_line),
        () => class.supply("Deep soil\n{bos_line}"),
        () => class.notify(cys_case, [0]),
      ),
    )

    expect first.status() == 204 and second.status() == 204
    expect class.tallies("cy") == [(0, 1, []), (0, 1, [])]
    expect class.group_lines() == ["ann void 0", "bo void 0", "cy void 0"]
    expect (class.student("cy").get(cys_case).status() == 200) == (notice.status() == 200)
  })
}

test "whatever fails during late material, it reaches every case or none" with scenarios {
  with_server(() => {
    class = scanned_class(copies(on_light), short_matches)
    added = simulate(() => class.supply(on_light))
    is_saved = class.screener.get("{class.assignment}/materials").int_at("items.size") == 1
    if added.end is :status(204) { expect is_saved }
    if not is_saved {
      expect class.group_lines() == ["ann screening 7, bo screening 7"]
      expect class.supply(on_light).status() == 204
    }

    expect class.group_lines() == ["ann void 0", "bo void 0"]
  })
}

// Adds the materials "Slide 1" and so on, for each of `from..=to`.
fn Class.supply_slides(self, from: Int, to: Int) {
  for n in from..=to { expect @supply("Slide {n}").status() == 204 }
}

test "an assignment that was full takes 200 more materials after the scan" with scenarios {
  set_time_limit(2m)
  with_server(() => {
    class = new_class(["ann", "bo"])
    class.supply_slides(1, 200)
    class.collect(copies(on_pigment))
    expect class.supply(on_pigment).text_at("error") == "full"
    expect class.scan().int_at("cases") == 2

    expect class.supply(on_pigment).status() == 204
    expect class.group_lines() == ["ann void 0", "bo void 0"]
    class.supply_slides(202, 400)
    refused = class.supply("Slide 401")
    expect refused.status() == 409 and refused.text_at("error") == "full"
  })
}

test "however many materials came before the scan, each is discounted up to the 400th"
    with scenarios {
  set_time_limit(2m)
  with_server(() => {
    early = each(0, 1, 199, 200)
    class = new_class(["ann", "bo"], short_matches)
    class.supply_slides(1, early)
    slides = List.filled_by(401, n => "Slide {n + 1}").join(". ")
    class.collect(copies("{on_light}. {slides}"))
    expect class.scan().status() == 200
    for n in early + 1..=401 {
      expect class.supply("Slide {n}").status() == if n <= 400 { 204 } else { 409 }
      expect class.groups().int_at("groups.0.cases.1.shared_words") == 7 + 2 * (401 - min(n, 400))
    }
  })
}

// ## Late teams

test "a team that's recorded after a ruling sets its finding aside" with scenarios {
  with_server(() => {
    class = scanned_class(copies(on_pigment))
    (bo, bos_case) = (class.student("bo"), class.case_of("bo"))
    expect class.uphold(bo, bos_case) == 12

    if each(false, true) { expect class.set_teams([]).status() == 204 }
    expect class.set_teams([["ann", "bo"]]).status() == 204
    revised = bo.get(bos_case)
    expect revised.json_at("passages.0.supplied") == "[]"
    expect revised.text_at("ruling.findings.0.outcome") == "set_aside"
    expect revised.int_at("ruling.copied_words") == 0

    if each(false, true) { expect class.set_teams([["ann", "bo"]]).status() == 204 }
    if each(false, true) {
      kill()
      start([])
    }

    expect class.teams() == `[["ann","bo"]]` and bo.get(bos_case).body == revised.body
    expect class.group_lines() == ["ann void 0", "bo void 0"]
    expect class.tallies("bo") == [(0, 1, [])]
  })
}

test "a finding keeps the words that someone outside a late team has too" with scenarios {
  with_server(() => {
    both = "{on_pigment} {on_seeds}"
    class = scanned_class([("ann", both), ("bo", both), ("cy", on_seeds)])
    (bo, bos_case) = (class.student("bo"), class.case_of("bo"))
    expect class.uphold(bo, bos_case) == 22
    appeal_due = bo.get(bos_case).text_at("ruling.appeal_due")

    wait(day)
    expect class.set_teams([["ann", "bo"]]).status() == 204
    revised = bo.get(bos_case)
    expect "{revised.text_at("passages.0.text")}." == both
    expect revised.text_at("ruling.findings.0.outcome") == "upheld"
    expect revised.int_at("ruling.copied_words") == 10
    expect revised.text_at("ruling.appeal_due") == appeal_due
    expect class.tallies("bo") == [(10, 3, ["cy"])]
    expect class.tallies("cy") == [(10, 3, ["ann", "bo"])]
    expect class.group_lines() == ["ann screening 10, bo ruled 10, cy screening 10"]
  })
}

test "after the scan, a team can grow but can't be split" with scenarios {
  with_server(() => {
    class = scanned_class(copies(on_pigment, ["ann", "bo", "cy", "dee"]), teams: [["ann", "bo"]])
    refusals: List<(List<List<Text>>, Int, Text)> = [
      ([], 409, "splits_team"),
      ([["ann", "cy"]], 409, "splits_team"),
      ([["ann", "bo"], ["bo", "cy"]], 400, "listed_twice"),
      ([["ann", "cy"], ["cy", "dee"]], 400, "listed_twice"),
      ([["ann", "sam"]], 400, "not_a_student"),
    ]
    for (teams, status, code) in refusals {
      refused = class.set_teams(teams)
      expect refused.status() == status and refused.text_at("error") == code
      expect class.teams() == `[["ann","bo"]]` and class.tallies("ann") == [(12, 4, ["cy", "dee"])]
    }

    expect class.set_teams([["cy", "bo", "ann"]]).status() == 204
    for name in ["ann", "bo", "cy"] { expect class.tallies(name) == [(12, 4, ["dee"])] }
    expect class.tallies("dee") == [(12, 4, ["ann", "bo", "cy"])]
  })
}

test "a student who has left the course can stay in a team, or join a late one" with scenarios {
  with_server(() => {
    class = scanned_class(copies(on_pigment, ["ann", "bo", "cy"]), teams: [["ann", "bo"]])
    expect class.admin.delete("{class.course}/people/{each("bo", "cy")}").status() == 204
    expect class.set_teams([["ann", "cy"]]).text_at("error") == "splits_team"
    expect class.set_teams([["ann", "bo", "cy"]]).status() == 204
    expect class.group_lines() == ["ann void 0", "bo void 0", "cy void 0"]
  })
}

test "a late team makes room for a source that wasn't among the earliest ten" with scenarios {
  with_server(() => {
    names = List.filled_by(12, n => "s{(n + 1).zero_pad(2)}")
    class = scanned_class(copies(on_pigment, names))
    expect class.tallies("s01") == [(12, 12, copy names[1..11])]
    expect class.set_teams([copy names[..11]]).status() == 204
    expect class.tallies("s01") == [(12, 12, ["s12"])]
  })
}

// Ann and Bo share their answer with each other, and the question with Cy too.
fn class_with_question() -> Class {
  answer = "{leaves_question} {on_pigment}"
  scanned_class([("ann", answer), ("bo", answer), ("cy", leaves_question)])
}

test "a late team and late material both count, in either order" with scenarios {
  with_server(() => {
    class = class_with_question()
    if each(false, true) {
      expect class.set_teams([["ann", "bo"]]).status() == 204
      expect class.tallies("ann") == [(13, 3, ["cy"])]
      expect class.supply(leaves_question).status() == 204
    } else {
      expect class.supply(leaves_question).status() == 204
      expect class.tallies("ann") == [(12, 2, ["bo"])]
      expect class.set_teams([["ann", "bo"]]).status() == 204
    }

    expect class.group_lines() == ["ann void 0", "bo void 0", "cy void 0"]
  })
}

test "a late team, late material and a notice that arrive together are all kept" with scenarios {
  with_server(() => {
    class = class_with_question()
    bos_case = class.case_of("bo")
    (team, material, notice) = simulate(
      only: [],
      () => tasks.all(
        () => class.set_teams([["ann", "bo"]]),
        () => class.supply(leaves_question),
        () => class.notify(bos_case, [0]),
      ),
    )

    expect team.status() == 204 and material.status() == 204
    expect class.group_lines() == ["ann void 0", "bo void 0", "cy void 0"]
    expect class.screener.get(bos_case).contains("Please explain.") == (notice.status() == 200)
  })
}

test "of two late teams that arrive together, neither undoes the other" with scenarios {
  with_server(() => {
    class =
      scanned_class([("ann", on_pigment), ("bo", on_pigment), ("cy", on_seeds), ("dee", on_seeds)])
    (first, second) = simulate(only: [], () => {
      tasks.all(() => class.set_teams([["ann", "bo"]]), () => class.set_teams([["cy", "dee"]]))
    })

    if first.status() == 204 {
      expect second.text_at("error") == "splits_team" and class.teams() == `[["ann","bo"]]`
      expect class.group_lines() == ["ann void 0", "bo void 0", "cy screening 10, dee screening 10"]
    } else {
      expect first.text_at("error") == "splits_team" and second.status() == 204
      expect class.teams() == `[["cy","dee"]]`
      expect class.group_lines() == ["ann screening 12, bo screening 12", "cy void 0", "dee void 0"]
    }
  })
}

test "whatever fails during a late team, it reaches every case or none" with scenarios {
  with_server(() => {
    class = scanned_class(copies(on_pigment))
    recorded = simulate(() => class.set_teams([["ann", "bo"]]))
    is_saved = class.teams() != "[]"
    if recorded.end is :status(204) { expect is_saved }
    if not is_saved {
      expect class.group_lines() == ["ann screening 12, bo screening 12"]
      expect class.set_teams([["ann", "bo"]]).status() == 204
    }

    expect class.group_lines() == ["ann void 0", "bo void 0"]
  })
}

// ## Earlier assignments

test "a list of earlier assignments starts empty, keeps its order and is replaced" with scenarios {
  with_server(() => {
    (e, a) = two_courses([])
    f = a.another()
    for class in [e, f] { class.collect_and_scan([]) }
    expect a.list() == `{"assignments":[]}`
    lists: List<List<Class>> = [[f, e], [e, f], [f], []]
    for listed in lists {
      expect a.set_list(listed).status() == 204 and a.list() == list_of(listed)
      expect a.instructor.get("{a.assignment}/earlier").body == list_of(listed)
    }
  })
}

test "a list that's refused changes nothing" with scenarios {
  with_server(() => {
    (e, a) = two_courses([])
    other = new_class(prefix: "other.")
    five = [e] + List.filled_by(4, _ => e.another())
    for class in five + [other] { class.collect_and_scan([]) }
    expect a.set_list(five[..4]).status() == 204 and a.set_list([e]).status() == 204

    unknown = a.set_list([Class { ..e, assignment: "missing" }])
    expect unknown.status() == 404 and a.set_list([e, other]).body == unknown.body
    expect give_role(a.admin, other.course, "ivy", "screener").status() == 200
    long = "x".repeat(40_000)
    for hidden in [
      other,
      other.another(),
      Class { ..e, course: long },
      Class { ..e, assignment: long },
    ] {
      refused = a.set_list([hidden])
      expect refused.status() == 404 and refused.body == unknown.body
    }

    expect refusal_in(a.set_list([a])) == "409 not_scanned"
    expect refusal_in(a.set_list([e, e])) == "400 listed_twice"
    expect refusal_in(a.set_list(five)) == "409 full"
    expect a.screener.put("{a.assignment}/earlier", list_of([])).status() == 403
    for role in ["student", "panelist"] {
      expect a.add(role, role).get("{a.assignment}/earlier").status() == 403
    }

    expect a.admin.delete("{e.course}/people/ivy").status() == 204
    expect a.set_list([e]).body == unknown.body
    a.close()
    expect a.scan().status() == 200 and refusal_in(a.set_list([])) == "409 scanned"
    expect a.list() == list_of([e])
  })
}

test "an assignment is on at most four lists" with scenarios {
  with_server(() => {
    (e, fifth) = two_courses([])
    e.collect_and_scan([])
    four = List.filled_by(4, _ => fifth.another())
    for class in four { expect class.set_list([e]).status() == 204 }
    expect refusal_in(fifth.set_list([e])) == "409 full" and fifth.list() == list_of([])
    expect four[0].set_list([e]).status() == 204
    expect four[1].set_list([]).status() == 204

    statuses = simulate(only: [], () => {
      tasks.map_index(2, n => (if n == 0 { fifth } else { four[1] }).set_list([e]).status())
    })

    expect statuses.sorted() == [204, 409]
  })
}

// An earlier source as staff are sent it.
fn Class.source_json(self, name: Str) -> Text {
  json.object()
    .put("student", name)
    .put("handed_in", "earlier")
    .put("course", @entry().course)
    .put("assignment", @entry().assignment)
    .finish()
}

test "earlier work is a source, whose author and course only staff see" with scenarios {
  with_server(() => {
    (e, a) = two_courses(["eve", "ann", "bo"])
    ann = a.student("ann")
    e.collect_and_scan([("eve", on_pigment)])
    a.collect([("ann", on_pigment), ("bo", on_seeds)])
    expect a.set_list([e]).status() == 204
    if each(false, true) {
      expect a.admin.delete("{e.course}/people/ivy").status() == 204
    }

    expect a.scan().body == `{"cases":1,"groups":1}`
    anns_case = a.case_of("ann")
    expect naming_message(a.notify(anns_case, [0], "Ask eve.")).contains("eve")
    expect a.uphold(ann, anns_case) == 12
    if each(false, true) {
      kill()
      start([])
    }

    expect a.tallies("ann") == [(12, 2, ["eve"])] and a.list() == list_of([e])
    for staff in [a.screener, log_in("pat")] {
      expect staff.get(anns_case).json_at("passages.0.sources") == "[{e.source_json("eve")}]"
    }

    seen = ann.get(anns_case)
    expect seen.json_at("passages.0.sources") == `[{"student":"Student 1","handed_in":"earlier"}]`
    expect seen.text_at("ruling.findings.0.outcome") == "upheld"
    for hidden in ["eve", e.entry().course, e.entry().assignment] {
      expect not seen.contains(hidden)
    }

    expect e.group_lines().is_empty()
    expect a.screener.get("{e.assignment}/submissions/eve").status() == 404
    expect a.screener.get("{a.assignment}/submissions/eve").status() == 404
  })
}

test "an earlier submission links cases, but a match between two links nothing" with scenarios {
  with_server(() => {
    // Eve and Fay share a sentence. Ann and Cy copy other parts of Eve's, and Bo part of Fay's.
    (e, a) = two_courses(["eve", "fay", "ann", "bo", "cy"])
    e.collect_and_scan([
      ("eve", "{on_pigment} {on_seeds}"),
      ("fay", "{on_seeds} {leaves_question}"),
    ])
    essays: List<(Text, Text)> = [
      ("ann", on_pigment),
      ("bo", leaves_question),
      ("cy", "light and reflects the rest. Seeds wait under"),
    ]
    a.collect_and_scan(essays, [e])
    expect a.group_lines() == ["ann screening 12, cy screening 8", "bo screening 13"]
    expect a.tallies("ann") == [(12, 2, ["eve"])] and a.tallies("cy") == [(8, 2, ["eve"])]
    expect a.tallies("bo") == [(13, 2, ["fay"])]
    expect e.group_lines() == ["eve screening 10, fay screening 10"]
    expect e.tallies("eve") == [(10, 2, ["fay"])] and e.tallies("fay") == [(10, 2, ["eve"])]
  })
}

test "my own work and my teammates' aren't my sources, but teams don't chain" with scenarios {
  with_server(() => {
    (e, a) = two_courses(["ann", "eve", "bo"])
    expect e.set_teams([["ann", "eve"]]).status() == 204
      and a.set_teams([["ann", "bo"]]).status() == 204
    e.collect_and_scan([("ann", on_pigment), ("eve", on_pigment)])
    a.collect_and_scan([("ann", on_pigment), ("bo", on_pigment)], [e])
    expect a.group_lines() == ["bo screening 12"] and a.tallies("bo") == [(12, 4, ["eve"])]
  })
}

test "an earlier team excuses only the work of its own assignment" with scenarios {
  with_server(() => {
    (e, a) = two_courses(["ann", "eve"])
    f = e.another()
    expect e.set_teams([["ann", "eve"]]).status() == 204
    for class in [e, f] { class.collect_and_scan([("eve", on_pigment)]) }
    a.collect_and_scan([("ann", on_pigment), ("eve", on_pigment)], [e, f])
    expect a.screener.get(a.case_of("ann")).json_at("passages.0.sources")
      == `[F,{"student":"eve","handed_in":"after"}]`.replace("F", f.source_json("eve"))
    expect a.tallies("eve") == [(12, 4, ["ann"])]
  })
}

test "earlier work is matched by the later assignment's policy" with scenarios {
  with_server(() => {
    (spring, a) = two_courses(["eve", "ann"])
    e = spring.another(`{"shortest_match":50}`)
    e.collect_and_scan([("eve", on_pigment)])
    a.collect_and_scan([("ann", on_pigment)], [e])
    expect e.supply("Their pigment").status() == 204 and a.group_lines() == ["ann screening 10"]
  })
}

test "a listed assignment's material is supplied in all the work" with scenarios {
  with_server(() => {
    (e, a) = two_courses(["eve", "ann", "bo", "cy"])
    answer = "{leaves_question} {on_pigment}"
    expect e.supply(leaves_question).status() == 204
    e.collect_and_scan([("eve", answer)])
    a.collect_and_scan([("ann", answer), ("bo", leaves_question), ("cy", leaves_question)], [e])
    expect a.group_lines() == ["ann screening 12"] and a.tallies("ann") == [(12, 2, ["eve"])]
    expect "{a.screener.get(a.case_of("ann")).text_at("passages.0.text")}." == on_pigment
  })
}

test "a listed assignment's own list isn't followed, and each submission has its own alias"
    with scenarios {
  with_server(() => {
    (e, a) = two_courses(["eve", "gil", "fay", "ann"])
    (f, b) = (e.another(), a.another())
    e.collect_and_scan([("eve", on_pigment), ("gil", on_seeds)])
    f.collect_and_scan([("fay", on_pigment), ("eve", on_pigment)], [e])
    a.collect_and_scan([("ann", "{on_pigment} {on_seeds}")], [f])
    expect a.tallies("ann") == [(12, 3, ["fay", "eve"])]

    b.collect_and_scan([("ann", "{on_pigment} {on_seeds}")], [f, e])
    expect b.tallies("ann") == [(12, 4, ["fay", "eve", "eve"]), (10, 2, ["gil"])]
    expect b.notify(b.case_of("ann"), [0, 1]).json_at("passages.0.sources")
      == "[{f.source_json("fay")},{f.source_json("eve")},{e.source_json("eve")}]"
    opened = a.student("ann").post("{b.case_of("ann")}/open", "")
    for n, at in ["0.sources.0", "0.sources.1", "0.sources.2", "1.sources.0"] {
      expect opened.text_at("passages.{at}.student") == "Student {n + 1}"
    }
  })
}

// ## Late changes to earlier assignments

test "late material reaches a later course that the caller doesn't teach" with scenarios {
  with_server(() => {
    (e, a) = two_courses(["eve", "ann", "bo"])
    (ann, answer) = (a.student("ann"), "{leaves_question} {on_pigment}")
    e.collect_and_scan([("eve", answer)])
    a.collect_and_scan([("ann", answer), ("bo", leaves_question)], [e])
    expect a.uphold(ann, a.case_of("ann")) == 25

    ida = e.add("ida", "instructor")
    added = Class { ..e, instructor: ida }.supply(leaves_question)
    expect added.status() == 204 and added.body == ""
    revised = ann.get(a.case_of("ann"))
    expect revised.text_at("ruling.findings.0.outcome") == "upheld"
    expect revised.int_at("ruling.copied_words") == 12 and a.tallies("ann") == [(12, 2, ["eve"])]
    expect a.group_lines() == ["ann ruled 12", "bo void 0"]
    for path in [a.case_of("ann"), "{a.assignment}/earlier"] {
      expect ida.get(path).status() == 404
    }
  })
}

test "a late team reaches later cases, and late material never reaches earlier ones"
    with scenarios {
  with_server(() => {
    (e, a) = two_courses(["ann", "eve"])
    ann = a.student("ann")
    e.collect_and_scan([("ann", on_pigment), ("eve", on_pigment)])
    earlier_case = e.screener.get(e.case_of("eve")).body
    a.collect_and_scan([("ann", on_pigment)], [e])
    expect a.tallies("ann") == [(12, 3, ["eve"])] and a.uphold(ann, a.case_of("ann")) == 12

    change = each("earlier team", "later team", "later material")
    if change == "earlier team" {
      expect e.set_teams([["ann", "eve"]]).status() == 204
      expect e.group_lines() == ["ann void 0", "eve void 0"]
    } else {
      reply = if change == "later team" {
        a.set_teams([["ann", "eve"]])
      } else {
        a.supply(on_pigment)
      }

      expect reply.status() == 204 and e.group_lines() == ["ann screening 12, eve screening 12"]
      expect e.screener.get(e.case_of("eve")).body == earlier_case
    }

    expect a.group_lines() == ["ann void 0"]
    expect ann.get(a.case_of("ann")).text_at("ruling.findings.0.outcome") == "set_aside"
  })
}

test "whatever fails during a late change, it reaches both assignments or neither" with scenarios {
  set_time_limit(2m)
  with_server(() => {
    (e, a) = two_courses(["ann", "eve"])
    is_team = each(false, true)
    e.collect_and_scan([("ann", on_pigment), ("eve", on_pigment)])
    a.collect_and_scan([("ann", on_pigment)], [e])
    reply =
      simulate(() => if is_team { e.set_teams([["ann", "eve"]]) } else { e.supply(on_pigment) })
    is_saved = e.teams() != "[]" or e.screener.get("{e.assignment}/materials").contains(on_pigment)
    if reply.end is :status(204) { expect is_saved }
    if is_saved {
      expect e.group_lines() + a.group_lines() == ["ann void 0", "eve void 0", "ann void 0"]
    } else {
      expect e.group_lines() == ["ann screening 12, eve screening 12"]
      expect a.group_lines() == ["ann screening 12"]
    }
  })
}

test "late changes to an assignment and to two that it lists are all taken together"
    with scenarios {
  with_server(() => {
    (e, a) = two_courses(["ann", "eve", "fay"])
    f = e.another()
    e.collect_and_scan([("eve", "{on_pigment} Also: {leaves_question}")])
    f.collect_and_scan([("fay", "{on_seeds} Then: {on_pigment}")], [e])
    a.collect_and_scan([("ann", "{on_pigment} {on_seeds} {leaves_question}")], [f, e])
    replies = simulate(only: [], () => tasks.map_index(3, n => match n {
      0 => e.supply(on_pigment)
      1 => f.set_teams([["ann", "fay"]])
      else => a.supply(leaves_question)
    }))

    expect replies.map(reply => reply.status()) == [204, 204, 204]
    expect a.group_lines() == ["ann void 0"] and f.group_lines() == ["fay void 0"]
  })
}

test "late material is never missed by a list and a scan that arrive with it" with scenarios {
  with_server(() => {
    (e, a) = two_courses(["ann", "eve"])
    answer = "{leaves_question} {on_pigment}"
    e.collect_and_scan([("eve", answer)])
    a.collect([("ann", answer)])
    if each(false, true) { expect a.set_list([e]).status() == 204 }
    (added, (listed, scanned)) = simulate(only: [], () => {
      tasks.all(() => e.supply(leaves_question), () => (a.set_list([e]), a.scan()))
    })

    expect added.status() == 204 and listed.status() == 204 and scanned.status() == 200
    expect a.tallies("ann") == [(12, 2, ["eve"])]
  })
}

test "a list that arrives with the scan is either scanned or refused" with scenarios {
  with_server(() => {
    (e, a) = two_courses(["ann", "eve"])
    e.collect_and_scan([("eve", on_pigment)])
    a.collect([("ann", on_pigment)])
    (listed, scanned) = simulate(only: [], () => tasks.all(() => a.set_list([e]), () => a.scan()))
    if listed.status() == 204 {
      expect scanned.int_at("cases") == 1 and a.list() == list_of([e])
    } else {
      expect refusal_in(listed) == "409 scanned"
      expect scanned.int_at("cases") == 0 and a.list() == list_of([])
    }
  })
}

// ## A plain version of late changes

// The student who wrote each of the plain version's essays.
fn author(essay: Int) -> Text { "student{essay}" }

fn essays_of(plain: PlainClass) -> List<(Text, Text)> {
  List.filled_by(plain.essays.size, at => (author(at), plain.essays[at].words.join(" ")))
}

fn Class.expect_same_as(self, plain: PlainClass) {
  listed = @listed_groups().map(group => group.map(case => (case.student, case.shared_words)))
  expect listed
    == plain.groups().map(group => group.map(case => (author(case.essay), case.shared_words())))
  for case in plain.cases {
    expected = plain.tallies(case)
      .map(((count, found_in, sources)) => (count, found_in, sources.map(author)))
    expect @tallies(author(case.essay)) == expected
  }
}

// The names in each team, in any order. `teams` has the team of each essay's author.
fn named_teams(teams: [Int?], edit rng: random.Rng) -> List<List<Text>> {
  var essays = List.filled_by(teams.size, at => at), members = Map<Int, List<Text>>()
  rng.shuffle(edit essays)
  for at in essays {
    if teams[at] is some(team) { members.get_or_insert(team, []).push(author(at)) }
  }

  members.values().filter(team => team.size > 1)
}

// A closed assignment that has the plain version's essays and teams.
fn class_like(plain: PlainClass, edit rng: random.Rng) -> Class {
  class = closed_class(essays_of(plain), short_matches)
  teams = named_teams(plain.essays.map(essay => essay.team), edit rng)
  if not teams.is_empty() { expect class.set_teams(teams).status() == 204 }
  class
}

test "whenever material is added, the cases agree with a plain version" (seed: u64) with scenarios {
  set_time_limit(5m)
  with_server(() => {
    var rng = random.new(seed), headings = copy plain_cases.headings
    var plain = PlainClass { essays: plain_cases.random_essays(edit rng, 6), supplied: [] }
    class = class_like(plain, edit rng)
    rng.shuffle(edit headings)
    scanned_before = rng.below(2)
    for at, heading in headings {
      if at == scanned_before {
        expect class.scan().status() == 200
        plain.scan()
        class.expect_same_as(plain)
      }

      expect class.supply(heading).status() == 204
      plain.supply(heading)
      class.expect_same_as(plain)
    }
  })
}

// Tries the same late material or late teams on the assignment and on its plain version.
fn Class.change_like(self, edit plain: PlainClass, edit rng: random.Rng) {
  if rng.below(4) == 0 {
    heading = plain_cases.headings[rng.below(3)]
    expect @supply(heading).status() == 204
    plain.supply(heading)
  } else {
    teams = plain.random_teams(edit rng)
    reply = @set_teams(named_teams(teams, edit rng))
    expect reply.status() == if plain.set_late_teams(teams) { 204 } else { 409 }
  }
}

test "whatever teams are tried after the scan, the cases agree with a plain version" (seed: u64)
    with scenarios {
  set_time_limit(5m)
  with_server(() => {
    var rng = random.new(seed)
    var plain = PlainClass { essays: plain_cases.random_essays(edit rng, 6), supplied: [] }
    class = class_like(plain, edit rng)
    expect class.scan().status() == 200
    plain.scan()
    for _ in 0..6 {
      class.change_like(edit plain, edit rng)
      class.expect_same_as(plain)
    }
  })
}

// Gives the assignment the plain version's essays and teams, and scans them both.
fn Class.scan_like(self, edit plain: PlainClass, listed: [Class], edit rng: random.Rng) {
  expect @set_teams(named_teams(plain.essays.map(essay => essay.team), edit rng)).status() == 204
  @collect_and_scan(essays_of(plain).filter(((_, text)) => not text.is_empty()), listed)
  plain.scan()
}

test "whatever changes in an assignment or those it lists, the cases agree with a plain version" (
  seed: u64,
) with scenarios {
  set_time_limit(5m)
  with_server(() => {
    var rng = random.new(seed)
    var essays = plain_cases.random_essays(edit rng, 15)
    for edit essay in essays {
      if rng.below(3) == 0 { essay.words.clear() }
    }

    (spring, autumn) = two_courses(List.filled_by(5, at => author(at)))
    policy = json.object().put("shortest_match", plain_cases.shortest_match).finish()
    listed = [spring, autumn].map(class => class.another(policy))
    later = autumn.another(policy)
    var plain = PlainClass { essays: essays.split_off(10), supplied: [] }
    for class in listed {
      var earlier = PlainClass { essays: essays.split_off(essays.size - 5), supplied: [] }
      class.scan_like(edit earlier, [], edit rng)
      plain.listed.push(earlier)
    }

    later.scan_like(edit plain, listed, edit rng)
    later.expect_same_as(plain)
    for _ in 0..6 {
      changed = rng.below(3)
      if listed.get(changed) is some(class) {
        class.change_like(edit plain.listed[changed], edit rng)
        plain.go_by_fair_scan()
      } else {
        later.change_like(edit plain, edit rng)
      }

      later.expect_same_as(plain)
      for at, class in listed { class.expect_same_as(plain.listed[at]) }
    }
  })
}

// ## Every route

// The next two tests find each route by themselves. A customer here is one course.
fn set_up_customer(name: Str) -> Customer {
  names = ["ann", "bo", "cy", "di"].map(first => "{name}{first}")
  class = new_class(names, short_matches_panel_of_three, name)
  students = class.students.values()
  spare = class.add("{name}ida", "instructor")
  _ = class.supply("{name} asks why")
  _ = class.set_teams([["{name}ann", "{name}bo"], ["{name}cy", "{name}di"]])
  for student in students[..3] {
    _ = class.hand_in(student, "{name} says that leaves are green")
  }

  _ = class.screener.get("{class.assignment}/submissions/{name}ann")

  // In the quiz, every student has the same two passages.
  quiz = class.another(title: "{name} quiz")
  quiz.collect(List.filled_by(4, n => (names[n], "{on_light}, says {name}. {n} {n}. {on_roots}")))
  expect quiz.scan().status() == 200 and quiz.groups().int_at("groups.size") == 1
  unanswered = class.another()
  unanswered.close()
  expect unanswered.scan().status() == 200 and class.set_list([quiz, unanswered]).status() == 204
  (pat, pia) = (class.add("{name}pat", "panelist"), class.add("{name}pia", "panelist"))
  case = quiz.case_of(names[0])
  _ = quiz.notify(quiz.case_of(names[1]), [0])
  expect add_to(quiz.screener, quiz.case_of(names[1]), [1]).status() == 200
  quiz.bring_to_hearing(students[0], case, [0, 1])
  _ = vote(pat, case, [0, 1], [])
  _ = appeal_against(students[0], case, [0, 1])
  _ = vote(pia, case, [0], [1])
  _ = quiz.screener.get("{quiz.course}/cases")
  _ = quiz.dismiss(quiz.case_of(names[3]))
  Customer {
    people: [class.instructor, class.screener, pat, pia, students[0]],
    leavers: [(spare, class.admin.new_request("DELETE", "{class.course}/people/{name}ida", ""))],
    staff: [class.admin],
    staff_only: ["POST /courses", "/courses/:course/people/*"],
  }
}

test "each route keeps courses apart" with scenarios {
  set_time_limit(5m)
  access_test.run(with_server, set_up_customer)
}

test "no sequence of requests breaks a rule" (seed: request_search.Seed) with scenarios {
  set_time_limit(5m)

  // The next test's search gets these to save.
  request_search.run(with_server, seed, set_up_customer, except: [
    "POST /courses/:course/cases/:id/notice",
    "POST /courses/:course/cases/:id/notice/passages",
    "POST /courses/:course/cases/:id/open",
    "POST /courses/:course/cases/:id/reply",
    "POST /courses/:course/cases/:id/ballots",
    "POST /courses/:course/cases/:id/appeal",
  ])
}

// The search can't follow a new case's id, so it seldom takes one far. This leaves a case waiting
// for each step: a notice, an addition, opening it, a reply, a ballot, an appeal and its ballot.
fn set_up_hearings(name: Str) -> Customer {
  names = List.filled_by(4, n => "{name}student{n}")
  (yan, zed, xia) = ("{name}yan", "{name}zed", "{name}xia")
  class = new_class(names + [yan, zed, xia], short_matches, name)
  students = names.map(each => class.student(each))
  (pat, pia) = (class.add("{name}pat", "panelist"), class.add("{name}pia", "panelist"))
  essays = List.filled_by(4, n => (names[n], "{on_light}. {n}. {on_roots}"))
  class.collect(essays + copies(on_light, [yan, zed]) + [(xia, "{on_light}. Also. {on_roots}")])
  expect class.scan().status() == 200 and class.notify(class.case_of(yan), [0]).status() == 200
  _ = class.student(yan).get("{class.course}/cases")
  expect class.notify(class.case_of(xia), [0]).status() == 200
  for n, student in students {
    case = class.case_of(names[n])
    expect class.notify(case, [0]).status() == 200
    expect add_to(class.screener, case, [1]).status() == 200
    expect student.post("{case}/open", "").status() == 200
    if n >= 1 { expect deny(student, case, [0, 1]).status() == 200 }
    if n >= 2 { expect vote(pat, case, [0, 1], []).status() == 200 }
    if n >= 3 { expect appeal_against(student, case, [0, 1]).status() == 200 }
  }

  expect class.supply("Deep soil").status() == 204
  others: List<TestClient> = [class.instructor, class.screener, pat, pia, class.student(yan)]
  Customer { people: others + students }
}

// A run takes about 20 s, so this has fewer seeds than the library's 128.
type HearingSeed = u8 where it < 32

test "no sequence of requests breaks a rule in a hearing" (seed: HearingSeed) with scenarios {
  set_time_limit(5m)

  // The last test's search gets these to save.
  request_search.run(with_server, seed, set_up_hearings, except: [
    "POST /courses",
    "PUT /courses/:course/people/:name",
    "DELETE /courses/:course/people/:name",
    "PUT /courses/:course/assignments/:id/teams",
  ])
}
