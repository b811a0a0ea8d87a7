// Teams that are recorded after the scan.
import tasks
import server/scenarios { day, kill, start, wait }
import ../main { with_server }
import ./helpers { Class, copies, leaves_question, on_pigment, on_seeds, scanned_class }

test "a team that's recorded after a ruling sets its finding aside" with scenarios {
  with_server(() => {
    class = scanned_class(copies(on_pigment))
    (bo, bos_case) = (class.student("bo"), class.case_of("bo"))
    expect class.uphold(bo, bos_case) == 12

    if each(false, true) { expect class.set_teams([]).status() == 204 }
    expect class.set_teams([["ann", "bo"]]).status() == 204
    revised = bo.get(bos_case)
    expect revised.json_at("passages.0.supplied") == "[]"
    expect revised.text_at("ruling.findings.0.outcome") == "set_aside"
    expect revised.int_at("ruling.copied_words") == 0

    if each(false, true) { expect class.set_teams([["ann", "bo"]]).status() == 204 }
    if each(false, true) {
      kill()
      start([])
    }

    expect class.teams() == `[["ann","bo"]]` and bo.get(bos_case).body == revised.body
    expect class.group_lines() == ["ann void 0", "bo void 0"]
    expect class.tallies("bo") == [(0, 1, [])]
  })
}

test "a finding keeps the words that someone outside a late team has too" with scenarios {
  with_server(() => {
    both = "{on_pigment} {on_seeds}"
    class = scanned_class([("ann", both), ("bo", both), ("cy", on_seeds)])
    (bo, bos_case) = (class.student("bo"), class.case_of("bo"))
    expect class.uphold(bo, bos_case) == 22
    appeal_due = bo.get(bos_case).text_at("ruling.appeal_due")

    wait(day)
    expect class.set_teams([["ann", "bo"]]).status() == 204
    revised = bo.get(bos_case)
    expect "{revised.text_at("passages.0.text")}." == both
    expect revised.text_at("ruling.findings.0.outcome") == "upheld"
    expect revised.int_at("ruling.copied_words") == 10
    expect revised.text_at("ruling.appeal_due") == appeal_due
    expect class.tallies("bo") == [(10, 3, ["cy"])]
    expect class.tallies("cy") == [(10, 3, ["ann", "bo"])]
    expect class.group_lines() == ["ann screening 10, bo ruled 10, cy screening 10"]
  })
}

test "after the scan, a team can grow but can't be split" with scenarios {
  with_server(() => {
    class = scanned_class(copies(on_pigment, ["ann", "bo", "cy", "dee"]), teams: [["ann", "bo"]])
    refusals: List<(List<List<Text>>, Int, Text)> = [
      ([], 409, "splits_team"),
      ([["ann", "cy"]], 409, "splits_team"),
      ([["ann", "bo"], ["bo", "cy"]], 400, "listed_twice"),
      ([["ann", "cy"], ["cy", "dee"]], 400, "listed_twice"),
      ([["ann", "sam"]], 400, "not_a_student"),
    ]
    for (teams, status, code) in refusals {
      refused = class.set_teams(teams)
      expect refused.status() == status and refused.text_at("error") == code
      expect class.teams() == `[["ann","bo"]]` and class.tallies("ann") == [(12, 4, ["cy", "dee"])]
    }

    expect class.set_teams([["cy", "bo", "ann"]]).status() == 204
    for name in ["ann", "bo", "cy"] { expect class.tallies(name) == [(12, 4, ["dee"])] }
    expect class.tallies("dee") == [(12, 4, ["ann", "bo", "cy"])]
  })
}

test "a student who has left the course can stay in a team, or join a late one" with scenarios {
  with_server(() => {
    class = scanned_class(copies(on_pigment, ["ann", "bo", "cy"]), teams: [["ann", "bo"]])
    expect class.admin.delete("{class.course}/people/{each("bo", "cy")}").status() == 204
    expect class.set_teams([["ann", "cy"]]).text_at("error") == "splits_team"
    expect class.set_teams([["ann", "bo", "cy"]]).status() == 204
    expect class.group_lines() == ["ann void 0", "bo void 0", "cy void 0"]
  })
}

test "a late team makes room for a source that wasn't among the earliest ten" with scenarios {
  with_server(() => {
    names = List.filled_by(12, n => "s{(n + 1).zero_pad(2)}")
    class = scanned_class(copies(on_pigment, names))
    expect class.tallies("s01") == [(12, 12, copy names[1..11])]
    expect class.set_teams([copy names[..11]]).status() == 204
    expect class.tallies("s01") == [(12, 12, ["s12"])]
  })
}

// Ann and Bo share their answer with each other, and the question with Cy too.
fn class_with_question() -> Class {
  answer = "{leaves_question} {on_pigment}"
  scanned_class([("ann", answer), ("bo", answer), ("cy", leaves_question)])
}

test "a late team and late material both count, in either order" with scenarios {
  with_server(() => {
    class = class_with_question()
    if each(false, true) {
      expect class.set_teams([["ann", "bo"]]).status() == 204
      expect class.tallies("ann") == [(13, 3, ["cy"])]
      expect class.supply(leaves_question).status() == 204
    } else {
      expect class.supply(leaves_question).status() == 204
      expect class.tallies("ann") == [(12, 2, ["bo"])]
      expect class.set_teams([["ann", "bo"]]).status() == 204
    }

    expect class.group_lines() == ["ann void 0", "bo void 0", "cy void 0"]
  })
}

test "a late team, late material and a notice that arrive together are all kept" with scenarios {
  with_server(() => {
    class = class_with_question()
    bos_case = class.case_of("bo")
    (team, material, notice) = simulate(
      only: [],
      () => tasks.all(
        () => class.set_teams([["ann", "bo"]]),
        () => class.supply(leaves_question),
        () => class.notify(bos_case, [0]),
      ),
    )

    expect team.status() == 204 and material.status() == 204
    expect class.group_lines() == ["ann void 0", "bo void 0", "cy void 0"]
    expect class.screener.get(bos_case).contains("Please explain.") == (notice.status() == 200)
  })
}

test "of two late teams that arrive together, neither undoes the other" with scenarios {
  with_server(() => {
    class =
      scanned_class([("ann", on_pigment), ("bo", on_pigment), ("cy", on_seeds), ("dee", on_seeds)])
    (first, second) = simulate(only: [], () => {
      tasks.all(() => class.set_teams([["ann", "bo"]]), () => class.set_teams([["cy", "dee"]]))
    })

    if first.status() == 204 {
      expect second.text_at("error") == "splits_team" and class.teams() == `[["ann","bo"]]`
      expect class.group_lines() == ["ann void 0", "bo void 0", "cy screening 10, dee screening 10"]
    } else {
      expect first.text_at("error") == "splits_team" and second.status() == 204
      expect class.teams() == `[["cy","dee"]]`
      expect class.group_lines() == ["ann screening 12, bo screening 12", "cy void 0", "dee void 0"]
    }
  })
}

test "whatever fails during a late team, it reaches every case or none" with scenarios {
  with_server(() => {
    class = scanned_class(copies(on_pigment))
    recorded = simulate(() => class.set_teams([["ann", "bo"]]))
    is_saved = class.teams() != "[]"
    if recorded.end is :status(204) { expect is_saved }
    if not is_saved {
      expect class.group_lines() == ["ann screening 12, bo screening 12"]
      expect class.set_teams([["ann", "bo"]]).status() == 204
    }

    expect class.group_lines() == ["ann void 0", "bo void 0"]
  })
}
