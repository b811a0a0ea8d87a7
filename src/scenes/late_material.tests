// Material that's added after the scan.
import tasks
import server/scenarios { kill, start }
import ../main { with_server }
import ./helpers {
  Class, Pair, anns_line, around_question, bos_line, closed_class, copies, leaves_question,
  new_class, on_light, on_pigment, on_roots, pair_with_two_passages, scanned_class, short_matches,
  vote,
}

test "material that's added after a ruling is taken out of every case" with scenarios {
  with_server(() => {
    Pair { class, bo, anns_case, bos_case, .. } = pair_with_two_passages(short_matches)
    class.bring_to_hearing(bo, bos_case, [0, 1])
    expect vote(class.add("pat", "panelist"), bos_case, [0, 1], []).int_at("ruling.copied_words")
      == 15

    expect class.supply("Remember that leaves catch the light with green pigment.").status() == 204
    expect class.supply("Deep soil").status() == 204
    revised = bo.get(bos_case)
    expect revised.text_at("ruling.findings.0.outcome") == "set_aside"
    expect revised.json_at("passages.1.supplied") == `["deep soil"]`
    expect revised.int_at("ruling.copied_words") == 6
    expect class.notify(anns_case, [0]).text_at("error") == "wrong_passages"
  })
}

test "material that's accepted during a scan is never missed" with scenarios {
  with_server(() => {
    class = closed_class(copies(on_light), short_matches)
    (scanned, added) =
      simulate(only: [], () => tasks.all(() => class.scan(), () => class.supply(on_light)))
    live = class.screener.get("{class.course}/cases?stage=screening").int_at("items.size")
    expect scanned.status() == 200 and added.status() == 204 and live == 0
  })
}

test "those who share only a late question are neither sources nor in the group" with scenarios {
  with_server(() => {
    others = List.filled_by(12, n => "s{(n + 1).zero_pad(2)}")
    answer = "{leaves_question} {on_pigment}"
    class = scanned_class(others.map(name => (name, "{leaves_question} {name}")) + copies(answer))
    expect class.supply(leaves_question).status() == 204
    if each(false, true) {
      kill()
      start([])
    }

    expect class.tallies("bo") == [(12, 2, ["ann"])]
    bos_case = class.case_of("bo")
    seen = class.screener.get(bos_case)
    expect "{seen.text_at("passages.0.text")}." == answer
    expect seen.json_at("passages.0.sources") == `[{"student":"ann","handed_in":"before"}]`
    expect class.screener.get(class.case_of("ann")).json_at("passages.0.sources")
      == `[{"student":"bo","handed_in":"after"}]`
    expect class.group_lines()
      == others.map(name => "{name} void 0") + ["ann screening 12, bo screening 12"]

    expect class.notify(bos_case, [0], "Ask s03.").text_at("error") == "names_a_student"
    expect class.notify(bos_case, [0]).status() == 200
    expect class.student("bo").post("{bos_case}/open", "").json_at("passages.0.sources")
      == `[{"student":"Student 1","handed_in":"before"}]`
  })
}

test "a finding is set aside if only a late question made its words a match" with scenarios {
  with_server(() => {
    class = scanned_class([
      ("ann", "I will answer this one. {leaves_question} Chlorophyll is why."),
      ("bo", "Here goes. {leaves_question} It is because they reflect green light."),
      ("cy", "I will answer this one. {leaves_question} It is because of a pigment."),
    ])
    (cy, cys_case) = (class.student("cy"), class.case_of("cy"))
    expect class.uphold(cy, cys_case) == 21

    expect class.supply(leaves_question).status() == 204
    expect class.tallies("cy") == [(0, 1, [])]
    revised = cy.get(cys_case)
    expect revised.text_at("ruling.findings.0.outcome") == "set_aside"
    expect revised.int_at("ruling.copied_words") == 0
    expect class.group_lines() == ["ann void 0", "bo void 0", "cy void 0"]
  })
}

test "a finding keeps just the words that match without a late question" with scenarios {
  with_server(() => {
    class = scanned_class([
      ("ann", "I will answer this one. {leaves_question} Chlorophyll is why."),
      ("bo", "Here goes. {leaves_question} {on_pigment}"),
      ("cy", "I will answer this one. {leaves_question} {on_pigment}"),
    ])
    (cy, cys_case) = (class.student("cy"), class.case_of("cy"))
    expect class.uphold(cy, cys_case) == 30

    expect class.supply(leaves_question).status() == 204
    expect class.tallies("cy") == [(12, 2, ["bo"])]
    revised = cy.get(cys_case)
    expect revised.text_at("ruling.findings.0.outcome") == "upheld"
    expect revised.int_at("ruling.copied_words") == 12
    expect revised.int_at("passages.0.supplied.size") == 1
    expect "{revised.text_at("passages.0.supplied.0")}." == leaves_question
    expect class.group_lines() == ["ann void 0", "bo screening 12, cy ruled 12"]
  })
}

test "a match may run across a late question" with scenarios {
  with_server(() => {
    class = scanned_class(copies(around_question))
    expect class.supply(leaves_question).status() == 204
    expect class.tallies("ann") == [(8, 2, ["bo"])] and class.tallies("bo") == [(8, 2, ["ann"])]
    expect class.group_lines() == ["ann screening 8, bo screening 8"]
  })
}

test "a teammate's match doesn't keep a passage standing after a late question" with scenarios {
  with_server(() => {
    essays: List<(Text, Text)> = [
      ("ann", around_question),
      ("bo", around_question),
      ("cy", "Plants look green outdoors. {leaves_question}"),
      ("dee", "{leaves_question} Pigment reflects that light."),
    ]
    class = scanned_class(essays, teams: [["ann", "bo"]])
    expect class.supply(leaves_question).status() == 204
    for (name, _) in essays { expect class.tallies(name) == [(0, 1, [])] }
    expect class.group_lines() == ["ann void 0", "bo void 0", "cy void 0", "dee void 0"]
  })
}

fn around_line(line: Str) -> Text {
  "Plants look green outdoors. {leaves_question} {line} Pigment reflects that light."
}

test "more material never brings back a word or joins groups" with scenarios {
  with_server(() => {
    class = scanned_class([("ann", around_line(anns_line)), ("bo", around_line(bos_line))])
    expect class.tallies("ann") == [(17, 2, ["bo"])] and class.tallies("bo") == [(17, 2, ["ann"])]
    materials: List<Text> = [leaves_question, "{anns_line}\n{bos_line}"]
    for material in materials {
      expect class.supply(material).status() == 204
      expect class.tallies("ann") == [(0, 1, [])] and class.tallies("bo") == [(0, 1, [])]
      expect class.group_lines() == ["ann void 0", "bo void 0"]
    }
  })
}

test "late materials that arrive together are all taken, and none is missed" with scenarios {
  with_server(() => {
    // Either material alone leaves Cy a match, and a group with the other student.
    class = scanned_class([
      ("ann", "{on_light}. {anns_line}"),
      ("bo", "{on_roots}. {bos_line}"),
      ("cy", "{on_light}. {anns_line} Then: {on_roots}. {bos_line}"),
    ])
    cys_case = class.case_of("cy")
    (first, second, notice) = simulate(
      only: [],
      () => tasks.all(
        () => class.supply(anns_line),
        () => class.supply("Deep soil\n{bos_line}"),
        () => class.notify(cys_case, [0]),
      ),
    )

    expect first.status() == 204 and second.status() == 204
    expect class.tallies("cy") == [(0, 1, []), (0, 1, [])]
    expect class.group_lines() == ["ann void 0", "bo void 0", "cy void 0"]
    expect (class.student("cy").get(cys_case).status() == 200) == (notice.status() == 200)
  })
}

test "whatever fails during late material, it reaches every case or none" with scenarios {
  with_server(() => {
    class = scanned_class(copies(on_light), short_matches)
    added = simulate(() => class.supply(on_light))
    is_saved = class.screener.get("{class.assignment}/materials").int_at("items.size") == 1
    if added.end is :status(204) { expect is_saved }
    if not is_saved {
      expect class.group_lines() == ["ann screening 7, bo screening 7"]
      expect class.supply(on_light).status() == 204
    }

    expect class.group_lines() == ["ann void 0", "bo void 0"]
  })
}

// Adds the materials "Slide 1" and so on, for each of `from..=to`.
fn Class.supply_slides(self, from: Int, to: Int) {
  for n in from..=to { expect @supply("Slide {n}").status() == 204 }
}

test "an assignment that was full takes 200 more materials after the scan" with scenarios {
  set_time_limit(2m)
  with_server(() => {
    class = new_class(["ann", "bo"])
    class.supply_slides(1, 200)
    class.collect(copies(on_pigment))
    expect class.supply(on_pigment).text_at("error") == "full"
    expect class.scan().int_at("cases") == 2

    expect class.supply(on_pigment).status() == 204
    expect class.group_lines() == ["ann void 0", "bo void 0"]
    class.supply_slides(202, 400)
    refused = class.supply("Slide 401")
    expect refused.status() == 409 and refused.text_at("error") == "full"
  })
}

test "however many materials came before the scan, each is discounted up to the 400th"
    with scenarios {
  set_time_limit(2m)
  with_server(() => {
    early = each(0, 1, 199, 200)
    class = new_class(["ann", "bo"], short_matches)
    class.supply_slides(1, early)
    slides = List.filled_by(401, n => "Slide {n + 1}").join(". ")
    class.collect(copies("{on_light}. {slides}"))
    expect class.scan().status() == 200
    for n in early + 1..=401 {
      expect class.supply("Slide {n}").status() == if n <= 400 { 204 } else { 409 }
      expect class.groups().int_at("groups.0.cases.1.shared_words") == 7 + 2 * (401 - min(n, 400))
    }
  })
}
