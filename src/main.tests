// These tests run the real server on a simulated network, disk and clock.
import json { Json }
import random
import tasks
import server/access_test { Customer }
import server/request_search
import server/scenarios {
  Reply, TestClient, anonymous, as_user, count_writes_containing, day, kill, start, wait,
}
import ./plain_cases { PlainClass }
import ./plain_hearing { PlainHearing, Step }
import ./scenes/helpers {
  Class, Pair, add_to, anns_line, appeal_against, around_question, bos_line, closed_class, copies,
  deny, filled_in, give_role, leaves_question, list_of, log_in, naming_message, new_class, on_light,
  on_pigment, on_roots, on_seeds, pair_with_three_passages, pair_with_two_passages, passages_in,
  refusal_in, ruling_line, scanned_class, short_matches, short_matches_panel_of_three, sources_in,
  template, two_courses, vote,
}

pub fn with_server(scene: fn()) {
  scenarios.run(main, settings: ["ADMIN_NAME=admin", "ADMIN_PASSWORD=admin long secret"], scene)
}

// ## Screening

test "a screener sees every passage, and chooses which to ask about" with scenarios {
  with_server(() => {
    Pair { class, bos_case, anns_case, .. } = pair_with_two_passages()
    seen = class.screener.get(bos_case)
    expect seen.text_at("stage") == "screening" and seen.int_at("passages.size") == 2
    expect seen.text_at("passages.0.text")
      == "LEAVES catch the light (second part) with green pigment"
    expect seen.json_at("passages.0.supplied") == `["second part"]`
    expect seen.int_at("passages.0.words") == 7
    expect seen.json_at("passages.0.sources") == `[{"student":"ann.lee","handed_in":"before"}]`

    expect class.notify(bos_case, [2]).text_at("error") == "wrong_passages"
    expect class.notify(bos_case, [1]).json_at("notice.passages") == "[1]"
    expect class.notify(bos_case, [0]).text_at("error") == "wrong_stage"
    dismissed = class.dismiss(anns_case, "She was first.")
    expect dismissed.text_at("screening.dismissed_because") == "She was first."

    listed = class.screener.get("{class.course}/cases?stage=notified")
    expect listed.int_at("items.size") == 1 and listed.text_at("items.0.student") == "bo.diaz"
  })
}

test "nobody but a screener learns of a case that's being screened" with scenarios {
  with_server(() => {
    Pair { class, bo, bos_case, .. } = pair_with_two_passages()
    for other in [bo, class.instructor, class.add("pat", "panelist")] {
      expect other.get(bos_case).status() == 404
      expect other.get("{class.course}/cases").int_at("items.size") == 0
      expect other.post("{bos_case}/dismissal", `{"reason":"No."}`).status() == 403
    }
  })
}

// ## The student's reply

test "a student opens the notice, and sees only the chosen passages of their own work"
    with scenarios {
  with_server(() => {
    Pair { class, ann, bo, bos_case, .. } = pair_with_two_passages()
    _ = class.notify(bos_case, [1])
    expect bo.get("{class.course}/cases").text_at("items.0.stage") == "notified"
    expect bo.get(bos_case).int_at("passages.size") == 0
    expect deny(bo, bos_case, [1]).text_at("error") == "wrong_stage"

    opened = bo.post("{bos_case}/open", "")
    expect opened.int_at("passages.size") == 1 and opened.text_at("passages.0.text") == on_roots
    expect opened.json_at("passages.0.sources") == `[{"student":"Student 1","handed_in":"before"}]`
    for hidden in ["ann.lee", "Ann Lee", "ferns", "pigment", "screening"] {
      expect not opened.contains(hidden)
    }

    expect ann.get(bos_case).status() == 404 and deny(ann, bos_case, [1]).status() == 404
    expect class.screener.post("{bos_case}/open", "").status() == 403
    expect deny(bo, bos_case, [0, 1]).text_at("error") == "wrong_passages"
    expect deny(bo, bos_case, [1]).text_at("stage") == "hearing"
    expect class.screener.get(bos_case).text_at("reply.answers.0.explanation") == "I wrote it."
  })
}

test "opening a notice again saves nothing" with scenarios {
  with_server(() => {
    Pair { class, bo, bos_case, .. } = pair_with_two_passages()
    class.bring_to_hearing(bo, bos_case, [0])
    writes = count_writes_containing("I wrote it.")
    client = if each(false, true) { bo.with_header("idempotency-key", "again") } else { bo }
    expect client.post("{bos_case}/open", "").body == bo.get(bos_case).body
    expect count_writes_containing("I wrote it.") == writes > 0
  })
}

test "a student who has left the course can still reply, but can't hand in" with scenarios {
  with_server(() => {
    Pair { class, bo, bos_case, .. } = pair_with_two_passages()
    _ = class.notify(bos_case, [0])
    expect class.admin.delete("{class.course}/people/bo.diaz").status() == 204
    expect bo.get("/courses").int_at("items.size") == 1
    expect bo.post("{bos_case}/open", "").status() == 200
      and deny(bo, bos_case, [0]).status() == 200
    expect class.hand_in(bo, "More").status() == 403
  })
}

// ## The panel and the appeal

test "a panel rules on each student separately, and another hears the appeal" with scenarios {
  with_server(() => {
    Pair { class, ann, bo, anns_case, bos_case } = pair_with_two_passages()
    panel = List.filled_by(6, n => class.add("pat{n}", "panelist"))
    class.bring_to_hearing(ann, anns_case, [0, 1])
    class.bring_to_hearing(bo, bos_case, [0, 1])
    for panelist in panel[..3] { expect vote(panelist, anns_case, [], [0, 1]).status() == 200 }
    expect ann.get(anns_case).text_at("stage") == "final"
    expect ann.get(anns_case).text_at("ruling.findings.1.outcome") == "cleared"

    expect vote(panel[0], bos_case, [0, 1], [], "An early view.").json_at("voting.has_voted")
      == "true"
    for other in [panel[1], bo, class.screener] {
      expect not other.get(bos_case).contains("early view")
    }

    _ = vote(panel[1], bos_case, [0], [1])
    _ = vote(panel[2], bos_case, [1], [0])
    kill()
    start([])
    expect bo.get(bos_case).int_at("ruling.copied_words") == 15
    expect class.instructor.get(bos_case).status() == 404

    expect appeal_against(bo, bos_case, [1]).text_at("stage") == "appeal"
    expect vote(panel[0], bos_case, [1], []).text_at("error") == "already_voted"
    expect panel[3].get(bos_case).json_at("voting") == `{"passages":[1],"has_voted":false}`
    for panelist in panel[3..] { expect vote(panelist, bos_case, [], [1]).status() == 200 }
    ended = bo.get(bos_case)
    expect ended.text_at("stage") == "final" and ended.int_at("ruling.copied_words") == 7
    expect ended.text_at("ruling.findings.1.outcome") == "overturned"

    // The instructor hears only of findings that stand at the end.
    told = class.instructor.get("{class.course}/cases")
    expect told.int_at("items.size") == 1 and told.text_at("items.0.student") == "bo.diaz"
  })
}

test "a silent student is judged only after opening the notice, on what it showed" with scenarios {
  with_server(() => {
    policy = `{"shortest_match":5,"reply_days":2,"appeal_days":1,"panel_size":1}`
    Pair { class, bo, bos_case, .. } = pair_with_two_passages(policy)
    pat = class.add("pat", "panelist")
    _ = class.notify(bos_case, [1])
    wait(day * 3)
    expect vote(pat, bos_case, [1], []).status() == 404
    _ = bo.post("{bos_case}/open", "")
    wait(day * 2 - 1h)
    expect vote(pat, bos_case, [1], []).status() == 404
    wait(1h)
    expect pat.get(bos_case).int_at("passages.size") == 1
    expect vote(pat, bos_case, [0, 1], []).text_at("error") == "wrong_passages"
    expect vote(pat, bos_case, [1], []).text_at("stage") == "ruled"
    wait(day)
    expect appeal_against(bo, bos_case, [1]).text_at("error") == "wrong_stage"
    expect class.instructor.get(bos_case).int_at("ruling.copied_words") == 8
  })
}

test "when five panelists vote at once, exactly three make the panel" with scenarios {
  with_server(() => {
    Pair { class, bo, bos_case, .. } = pair_with_two_passages()
    panel = List.filled_by(5, n => class.add("pat{n}", "panelist"))
    class.bring_to_hearing(bo, bos_case, [0])
    statuses =
      simulate(only: [], () => tasks.map_index(5, n => vote(panel[n], bos_case, [0], []).status()))
    expect statuses.sorted() == [200, 200, 200, 409, 409]
    expect bo.get(bos_case).int_at("ruling.findings.0.reasons.size") == 3
  })
}

test "a notice or a reason can't name another student in the group" with scenarios {
  with_server(() => {
    Pair { class, bo, bos_case, .. } = pair_with_two_passages(short_matches)
    pat = class.add("pat", "panelist")
    expect class.notify(bos_case, [0], "This is Ann Lee's.").text_at("error") == "names_a_student"
    expect bo.get(bos_case).status() == 404
    class.bring_to_hearing(bo, bos_case, [0])
    expect vote(pat, bos_case, [0], [], "From ann.lee").text_at("error") == "names_a_student"
    expect vote(pat, bos_case, [0], [], "Bo Diaz copied it.").status() == 200
    expect not bo.get(bos_case).contains("ann.lee")
  })
}

test "a refusal says that Don's name is in don't" with scenarios {
  with_server(() => {
    class = scanned_class(copies(on_pigment, ["bo", "don"]))
    (bo, bos_case, pat) = (class.student("bo"), class.case_of("bo"), class.add("pat", "panelist"))
    expect naming_message(class.notify(bos_case, [0], "We don't assume guilt.")).contains("don")
    expect class.notify(bos_case, [0], "We assume no guilt.").status() == 200
    expect bo.post("{bos_case}/open", "").status() == 200
      and deny(bo, bos_case, [0]).status() == 200
    expect naming_message(vote(pat, bos_case, [0], [], "I don't believe it.")).contains("don")
  })
}

test "a Turkish name is refused with its capital" with scenarios {
  with_server(() => {
    (name, capitalized, in_full) = each(("ipek", "İpek", "İPEK"), ("ırmak", "Irmak", "IRMAK"))
    class = scanned_class(copies(on_pigment, ["ann", name]))
    (ann, anns_case, pat) =
      (class.student("ann"), class.case_of("ann"), class.add("pat", "panelist"))
    for text in ["{capitalized} ile aynı.", "{capitalized}'in metni."] {
      expect naming_message(class.notify(anns_case, [0], text)).contains(name)
    }

    expect class.notify(anns_case, [0], "{capitalized}li kumaş.").status() == 200
    expect ann.post("{anns_case}/open", "").status() == 200
    expect deny(ann, anns_case, [0]).status() == 200
    expect naming_message(vote(pat, anns_case, [0], [], "{in_full} ile aynı.")).contains(name)
  })
}

test "a Turkish name that could be the student's or another's is refused" with scenarios {
  with_server(() => {
    class = scanned_class(copies(on_pigment, ["irmak", "ırmak"]))
    (own, other) = each(("irmak", "ırmak"), ("ırmak", "irmak"))
    expect naming_message(class.notify(class.case_of(own), [0], "Dear {own}")).contains(other)
  })
}

// An account's name, and a sentence that has it.
const namings: List<(Text, Text)> = [
  ("ann.lee", "It's ANN LEE's essay."),
  ("obrien", "Ask O'Brien."),
  ("Zed", "zed had it first."),
  ("jos\u{e9}", "See Jose\u{301}."),
  ("김철수", "김철수가 먼저 냈습니다."),
  ("__", "It's what __ wrote."),
]

test "every refusal gives the account's name that was written, and no other" with scenarios {
  with_server(() => {
    others = namings.map(((name, _)) => name)
    class = scanned_class(copies(on_pigment, others + ["bo"]))
    (bo, bos_case) = (class.student("bo"), class.case_of("bo"))
    panel = List.filled_by(2, n => class.add("pat{n}", "panelist"))
    for step in 0..3 {
      for (name, text) in namings {
        message = naming_message(
          if step == 0 {
            class.notify(bos_case, [0], text)
          } else {
            vote(panel[step - 1], bos_case, [0], [], text)
          }
        )
        expect others.filter(other => message.contains(other)) == [name]

        // A student can't use it to guess who's in their group.
        expect vote(bo, bos_case, [0], [], text).body == vote(bo, bos_case, [0], []).body
      }

      if step == 0 { class.bring_to_hearing(bo, bos_case, [0]) }
      if step == 1 {
        expect vote(panel[0], bos_case, [0], []).status() == 200
        expect appeal_against(bo, bos_case, [0]).status() == 200
      }
    }
  })
}

// Takes a step of Bo's case, and returns whether the server accepted it.
fn Pair.accepts(self, step: Step, panel: [TestClient]) -> Bool {
  reply = match step {
    :notify(ids) => @class.notify(@bos_case, ids)
    :add(ids) => add_to(@class.screener, @bos_case, ids)
    :dismiss => @class.dismiss(@bos_case)
    :open => @bo.post("{@bos_case}/open", "")
    :reply(ids) => deny(@bo, @bos_case, ids)
    :vote(panelist, copied, not_copied) => vote(panel[panelist], @bos_case, copied, not_copied)
    :appeal(ids) => appeal_against(@bo, @bos_case, ids)
    :supply(passage) => @class.supply(if passage == 0 { on_light } else { on_roots })
    :wait_a_day => {
      wait(day)
      return true
    }
    :crash => {
      kill()
      start([])
      return true
    }
  }

  expect reply.status() is 200 | 204 | 400 | 404 | 409
  reply.status() < 300
}

fn Pair.expect_same_as(self, plain: PlainHearing, panelist: TestClient) {
  seen = @class.screener.get(@bos_case)
  expect seen.text_at("stage") == plain.stage()
  outcomes = plain.outcomes()
  expect seen.contains("ruling") == not outcomes.is_empty()
  if not outcomes.is_empty() {
    expect outcomes == List.filled_by(seen.int_at("ruling.findings.size"), at => {
      seen.text_at("ruling.findings.{at}.outcome")
    })

    expect seen.int_at("ruling.copied_words") == plain.copied_words()
  }

  if plain.student_sees() {
    own = @bo.get(@bos_case)
    expect own.json_at("notice.passages") == json.encode(plain.notice)
    expect passages_in(own) == plain.shown
    for at, id in plain.answered { expect own.int_at("reply.answers.{at}.passage") == id }
  }

  expect [@bo, panelist, @class.instructor, @ann].map(
    reader => reader.get(@bos_case).status() == 200
  ) == [plain.student_sees(), plain.panelists_see(), plain.instructor_sees, false]
  listed = @class.instructor.get("{@class.course}/cases?stage={plain.stage()}")
  expect listed.int_at("items.size") == if plain.instructor_sees { 1 } else { 0 }
}

test "whatever steps are tried, a case agrees with a plain version" (seed: u64) with scenarios {
  set_time_limit(5m)
  with_server(() => {
    var rng = random.new(seed)
    var plain = PlainHearing { panel_size: 1 + 2 * rng.below(2) }
    policy = json.object()
      .put("shortest_match", 5)
      .put("reply_days", plain_hearing.reply_days)
      .put("appeal_days", plain_hearing.appeal_days)
      .put("panel_size", plain.panel_size)
    pair = pair_with_two_passages(policy.finish())
    panel = List.filled_by(2 * plain.panel_size + 1, n => pair.class.add("pat{n}", "panelist"))
    id = pair.class.screener.get(pair.bos_case).text_at("id")
    for _ in 0..80 {
      step = plain.random_step(edit rng)
      (was, writes) = (plain, count_writes_containing(id))
      expect pair.accepts(step, panel) == plain.allows(step)
      if plain.allows(step) { plain.apply(step) }

      // Otherwise, repeating a request could fill the disk.
      if plain == was and step is not :crash | :wait_a_day | :supply(_) {
        expect count_writes_containing(id) == writes > 0
      }

      pair.expect_same_as(plain, panel[0])
    }
  })
}

test "wherever an addition comes among the steps, a case agrees with a plain version"
    with scenarios {
  with_server(() => {
    pair =
      pair_with_two_passages(`{"shortest_match":5,"reply_days":2,"appeal_days":1,"panel_size":1}`)
    panel = [pair.class.add("pat", "panelist")]
    var steps: List<Step> = [
      :notify([1]),
      :open,
      if each(false, true) { :reply([1]) } else { :wait_a_day },
      :wait_a_day,
      :vote(0, [1], []),
      :vote(0, [0, 1], []),
      :open,
      :wait_a_day,
      :vote(0, [0, 1], []),
      :reply([0]),
      :wait_a_day,
      :vote(0, [0, 1], []),
    ]
    steps.insert(each(0..6), :add([0]))
    var plain = PlainHearing { panel_size: 1 }
    for step in steps {
      expect pair.accepts(step, panel) == plain.allows(step)
      if plain.allows(step) { plain.apply(step) }
      pair.expect_same_as(plain, panel[0])
    }
  })
}

test "wherever late material comes among the steps, a case agrees with a plain version"
    with scenarios {
  set_time_limit(2m)
  with_server(() => {
    pair =
      pair_with_two_passages(`{"shortest_match":5,"reply_days":2,"appeal_days":1,"panel_size":1}`)
    panel = List.filled_by(2, n => pair.class.add("pat{n}", "panelist"))
    var plain = PlainHearing { panel_size: 1 }
    endings: List<List<Step>> = [
      [:vote(0, [0, 1], []), :wait_a_day, :crash],
      [:vote(0, [0], [1]), :wait_a_day, :open],
      [:vote(0, [], [0, 1]), :wait_a_day, :crash],
      [:vote(0, [0, 1], []), :appeal([0]), :vote(1, [0], [])],
      [:vote(0, [0, 1], []), :appeal([0, 1]), :vote(1, [], [0, 1])],
    ]
    var steps: List<Step> = [:notify([0, 1]), :open, :reply([0, 1])]
    steps += endings[each(0..5)]
    (at, are_together, passage) = (each(4..7), each(false, true), each(0, 1))
    steps.insert(at, :supply(passage))
    steps.insert(if are_together { at + 1 } else { steps.size }, :supply(1 - passage))
    steps.push(:wait_a_day)
    for step in steps {
      expect pair.accepts(step, panel) == plain.allows(step)
      if plain.allows(step) { plain.apply(step) }
      pair.expect_same_as(plain, panel[0])
    }
  })
}

// ## Late material

test "material that's added after a ruling is taken out of every case" with scenarios {
  with_server(() => {
    Pair { class, bo, anns_case, bos_case, .. } = pair_with_two_passages(short_matches)
    class.bring_to_hearing(bo, bos_case, [0, 1])
    expect vote(class.add("pat", "panelist"), bos_case, [0, 1], []).int_at("ruling.copied_words")
      == 15

    expect class.supply("Remember that leaves catch the light with green pigment.").status() == 204
    expect class.supply("Deep soil").status() == 204
    revised = bo.get(bos_case)
    expect revised.text_at("ruling.findings.0.outcome") == "set_aside"
    expect revised.json_at("passages.1.supplied") == `["deep soil"]`
    expect revised.int_at("ruling.copied_words") == 6
    expect class.notify(anns_case, [0]).text_at("error") == "wrong_passages"
  })
}

test "material that's accepted during a scan is never missed" with scenarios {
  with_server(() => {
    class = closed_class(copies(on_light), short_matches)
    (scanned, added) =
      simulate(only: [], () => tasks.all(() => class.scan(), () => class.supply(on_light)))
    live = class.screener.get("{class.course}/cases?stage=screening").int_at("items.size")
    expect scanned.status() == 200 and added.status() == 204 and live == 0
  })
}

test "those who share only a late question are neither sources nor in the group" with scenarios {
  with_server(() => {
    others = List.filled_by(12, n => "s{(n + 1).zero_pad(2)}")
    answer = "{leaves_question} {on_pigment}"
    class = scanned_class(others.map(name => (name, "{leaves_question} {name}")) + copies(answer))
    expect class.supply(leaves_question).status() == 204
    if each(false, true) {
      kill()
      start([])
    }

    expect class.tallies("bo") == [(12, 2, ["ann"])]
    bos_case = class.case_of("bo")
    seen = class.screener.get(bos_case)
    expect "{seen.text_at("passages.0.text")}." == answer
    expect seen.json_at("passages.0.sources") == `[{"student":"ann","handed_in":"before"}]`
    expect class.screener.get(class.case_of("ann")).json_at("passages.0.sources")
      == `[{"student":"bo","handed_in":"after"}]`
    expect class.group_lines()
      == others.map(name => "{name} void 0") + ["ann screening 12, bo screening 12"]

    expect class.notify(bos_case, [0], "Ask s03.").text_at("error") == "names_a_student"
    expect class.notify(bos_case, [0]).status() == 200
    expect class.student("bo").post("{bos_case}/open", "").json_at("passages.0.sources")
      == `[{"student":"Student 1","handed_in":"before"}]`
  })
}

test "a finding is set aside if only a late question made its words a match" with scenarios {
  with_server(() => {
    class = scanned_class([
      ("ann", "I will answer this one. {leaves_question} Chlorophyll is why."),
      ("bo", "Here goes. {leaves_question} It is because they reflect green light."),
      ("cy", "I will answer this one. {leaves_question} It is because of a pigment."),
    ])
    (cy, cys_case) = (class.student("cy"), class.case_of("cy"))
    expect class.uphold(cy, cys_case) == 21

    expect class.supply(leaves_question).status() == 204
    expect class.tallies("cy") == [(0, 1, [])]
    revised = cy.get(cys_case)
    expect revised.text_at("ruling.findings.0.outcome") == "set_aside"
    expect revised.int_at("ruling.copied_words") == 0
    expect class.group_lines() == ["ann void 0", "bo void 0", "cy void 0"]
  })
}

test "a finding keeps just the words that match without a late question" with scenarios {
  with_server(() => {
    class = scanned_class([
      ("ann", "I will answer this one. {leaves_question} Chlorophyll is why."),
      ("bo", "Here goes. {leaves_question} {on_pigment}"),
      ("cy", "I will answer this one. {leaves_question} {on_pigment}"),
    ])
    (cy, cys_case) = (class.student("cy"), class.case_of("cy"))
    expect class.uphold(cy, cys_case) == 30

    expect class.supply(leaves_question).status() == 204
    expect class.tallies("cy") == [(12, 2, ["bo"])]
    revised = cy.get(cys_case)
    expect revised.text_at("ruling.findings.0.outcome") == "upheld"
    expect revised.int_at("ruling.copied_words") == 12
    expect revised.int_at("passages.0.supplied.size") == 1
    expect "{revised.text_at("passages.0.supplied.0")}." == leaves_question
    expect class.group_lines() == ["ann void 0", "bo screening 12, cy ruled 12"]
  })
}

test "a late template sets a finding aside, before the instructor could see it" with scenarios {
  with_server(() => {
    class = scanned_class(copies(filled_in))
    (ann, anns_case) = (class.student("ann"), class.case_of("ann"))
    expect class.uphold(ann, anns_case) == 18 and ann.get(anns_case).text_at("stage") == "ruled"

    expect class.supply(template).status() == 204
    revised = ann.get(anns_case)
    expect revised.text_at("stage") == "void" and revised.int_at("ruling.copied_words") == 0
    expect revised.text_at("ruling.findings.0.outcome") == "set_aside"
    expect class.instructor.get(anns_case).status() == 404
    wait(day * 14)
    expect class.instructor.get(anns_case).status() == 404
  })
}

test "a match may run across a late question" with scenarios {
  with_server(() => {
    class = scanned_class(copies(around_question))
    expect class.supply(leaves_question).status() == 204
    expect class.tallies("ann") == [(8, 2, ["bo"])] and class.tallies("bo") == [(8, 2, ["ann"])]
    expect class.group_lines() == ["ann screening 8, bo screening 8"]
  })
}

test "a teammate's match doesn't keep a passage standing after a late question" with scenarios {
  with_server(() => {
    essays: List<(Text, Text)> = [
      ("ann", around_question),
      ("bo", around_question),
      ("cy", "Plants look green outdoors. {leaves_question}"),
      ("dee", "{leaves_question} Pigment reflects that light."),
    ]
    class = scanned_class(essays, teams: [["ann", "bo"]])
    expect class.supply(leaves_question).status() == 204
    for (name, _) in essays { expect class.tallies(name) == [(0, 1, [])] }
    expect class.group_lines() == ["ann void 0", "bo void 0", "cy void 0", "dee void 0"]
  })
}

fn around_line(line: Str) -> Text {
  "Plants look green outdoors. {leaves_question} {line} Pigment reflects that light."
}

test "more material never brings back a word or joins groups" with scenarios {
  with_server(() => {
    class = scanned_class([("ann", around_line(anns_line)), ("bo", around_line(bos_line))])
    expect class.tallies("ann") == [(17, 2, ["bo"])] and class.tallies("bo") == [(17, 2, ["ann"])]
    materials: List<Text> = [leaves_question, "{anns_line}\n{bos_line}"]
    for material in materials {
      expect class.supply(material).status() == 204
      expect class.tallies("ann") == [(0, 1, [])] and class.tallies("bo") == [(0, 1, [])]
      expect class.group_lines() == ["ann void 0", "bo void 0"]
    }
  })
}

test "someone whom late material makes a source can't be named from then on" with scenarios {
  with_server(() => {
    class = scanned_class([
      ("ann", "{around_question} {on_pigment}"),
      ("bo", "{around_question} {on_pigment}"),
      ("cy", "Plants look green outdoors. {anns_line} Pigment reflects that light."),
      ("dee", on_roots),
    ])
    (bos_case, pat) = (class.case_of("bo"), class.add("pat", "panelist"))
    expect class.supply("{leaves_question}\n{anns_line}").status() == 204
    expect class.tallies("bo") == [(20, 3, ["ann", "cy"])]
    expect class.group_lines() == ["ann screening 20, bo screening 20"]
    expect class.notify(bos_case, [0], "Cy has this too.").text_at("error") == "names_a_student"

    class.bring_to_hearing(class.student("bo"), bos_case, [0])
    expect class.supply("Plants look green outdoors.").status() == 204
    expect class.tallies("bo") == [(16, 2, ["ann"])]
    expect vote(pat, bos_case, [0], [], "Cy had it too.").text_at("error") == "names_a_student"
    expect vote(pat, bos_case, [0], [], "Dee was never a source.").status() == 200
  })
}

test "late materials that arrive together are all taken, and none is missed" with scenarios {
  with_server(() => {
    // Either material alone leaves Cy a match, and a group with the other student.
    class = scanned_class([
      ("ann", "{on_light}. {anns_line}"),
      ("bo", "{on_roots}. {bos_line}"),
      ("cy", "{on_light}. {anns_line} Then: {on_roots}. {bos_line}"),
    ])
    cys_case = class.case_of("cy")
    (first, second, notice) = simulate(
      only: [],
      () => tasks.all(
        () => class.supply(anns_line),
        () => class.supply("Deep soil\n{bos_line}"),
        () => class.notify(cys_case, [0]),
      ),
    )

    expect first.status() == 204 and second.status() == 204
    expect class.tallies("cy") == [(0, 1, []), (0, 1, [])]
    expect class.group_lines() == ["ann void 0", "bo void 0", "cy void 0"]
    expect (class.student("cy").get(cys_case).status() == 200) == (notice.status() == 200)
  })
}

test "whatever fails during late material, it reaches every case or none" with scenarios {
  with_server(() => {
    class = scanned_class(copies(on_light), short_matches)
    added = simulate(() => class.supply(on_light))
    is_saved = class.screener.get("{class.assignment}/materials").int_at("items.size") == 1
    if added.end is :status(204) { expect is_saved }
    if not is_saved {
      expect class.group_lines() == ["ann screening 7, bo screening 7"]
      expect class.supply(on_light).status() == 204
    }

    expect class.group_lines() == ["ann void 0", "bo void 0"]
  })
}

// Adds the materials "Slide 1" and so on, for each of `from..=to`.
fn Class.supply_slides(self, from: Int, to: Int) {
  for n in from..=to { expect @supply("Slide {n}").status() == 204 }
}

test "an assignment that was full takes 200 more materials after the scan" with scenarios {
  set_time_limit(2m)
  with_server(() => {
    class = new_class(["ann", "bo"])
    class.supply_slides(1, 200)
    class.collect(copies(on_pigment))
    expect class.supply(on_pigment).text_at("error") == "full"
    expect class.scan().int_at("cases") == 2

    expect class.supply(on_pigment).status() == 204
    expect class.group_lines() == ["ann void 0", "bo void 0"]
    class.supply_slides(202, 400)
    refused = class.supply("Slide 401")
    expect refused.status() == 409 and refused.text_at("error") == "full"
  })
}

test "however many materials came before the scan, each is discounted up to the 400th"
    with scenarios {
  set_time_limit(2m)
  with_server(() => {
    early = each(0, 1, 199, 200)
    class = new_class(["ann", "bo"], short_matches)
    class.supply_slides(1, early)
    slides = List.filled_by(401, n => "Slide {n + 1}").join(". ")
    class.collect(copies("{on_light}. {slides}"))
    expect class.scan().status() == 200
    for n in early + 1..=401 {
      expect class.supply("Slide {n}").status() == if n <= 400 { 204 } else { 409 }
      expect class.groups().int_at("groups.0.cases.1.shared_words") == 7 + 2 * (401 - min(n, 400))
    }
  })
}

// ## Late teams

test "a team that's recorded after a ruling sets its finding aside" with scenarios {
  with_server(() => {
    class = scanned_class(copies(on_pigment))
    (bo, bos_case) = (class.student("bo"), class.case_of("bo"))
    expect class.uphold(bo, bos_case) == 12

    if each(false, true) { expect class.set_teams([]).status() == 204 }
    expect class.set_teams([["ann", "bo"]]).status() == 204
    revised = bo.get(bos_case)
    expect revised.json_at("passages.0.supplied") == "[]"
    expect revised.text_at("ruling.findings.0.outcome") == "set_aside"
    expect revised.int_at("ruling.copied_words") == 0

    if each(false, true) { expect class.set_teams([["ann", "bo"]]).status() == 204 }
    if each(false, true) {
      kill()
      start([])
    }

    expect class.teams() == `[["ann","bo"]]` and bo.get(bos_case).body == revised.body
    expect class.group_lines() == ["ann void 0", "bo void 0"]
    expect class.tallies("bo") == [(0, 1, [])]
  })
}

test "a finding keeps the words that someone outside a late team has too" with scenarios {
  with_server(() => {
    both = "{on_pigment} {on_seeds}"
    class = scanned_class([("ann", both), ("bo", both), ("cy", on_seeds)])
    (bo, bos_case) = (class.student("bo"), class.case_of("bo"))
    expect class.uphold(bo, bos_case) == 22
    appeal_due = bo.get(bos_case).text_at("ruling.appeal_due")

    wait(day)
    expect class.set_teams([["ann", "bo"]]).status() == 204
    revised = bo.get(bos_case)
    expect "{revised.text_at("passages.0.text")}." == both
    expect revised.text_at("ruling.findings.0.outcome") == "upheld"
    expect revised.int_at("ruling.copied_words") == 10
    expect revised.text_at("ruling.appeal_due") == appeal_due
    expect class.tallies("bo") == [(10, 3, ["cy"])]
    expect class.tallies("cy") == [(10, 3, ["ann", "bo"])]
    expect class.group_lines() == ["ann screening 10, bo ruled 10, cy screening 10"]
  })
}

test "a late team voids a case at any stage" with scenarios {
  with_server(() => {
    pair = pair_with_two_passages(short_matches)
    panel = List.filled_by(2, n => pair.class.add("pat{n}", "panelist"))
    steps: List<Step> = [
      :notify([0, 1]),
      :open,
      :reply([0, 1]),
      :vote(0, [0, 1], []),
      :appeal([0]),
      :vote(1, [0], []),
    ]
    var plain = PlainHearing { panel_size: 1 }
    for step in steps.first_items(each(0..7)) {
      expect pair.accepts(step, panel)
      plain.apply(step)
    }

    expect pair.class.set_teams([["ann.lee", "bo.diaz"]]).status() == 204
    plain.standing = []
    pair.expect_same_as(plain, panel[0])
  })
}

test "after the scan, a team can grow but can't be split" with scenarios {
  with_server(() => {
    class = scanned_class(copies(on_pigment, ["ann", "bo", "cy", "dee"]), teams: [["ann", "bo"]])
    refusals: List<(List<List<Text>>, Int, Text)> = [
      ([], 409, "splits_team"),
      ([["ann", "cy"]], 409, "splits_team"),
      ([["ann", "bo"], ["bo", "cy"]], 400, "listed_twice"),
      ([["ann", "cy"], ["cy", "dee"]], 400, "listed_twice"),
      ([["ann", "sam"]], 400, "not_a_student"),
    ]
    for (teams, status, code) in refusals {
      refused = class.set_teams(teams)
      expect refused.status() == status and refused.text_at("error") == code
      expect class.teams() == `[["ann","bo"]]` and class.tallies("ann") == [(12, 4, ["cy", "dee"])]
    }

    expect class.set_teams([["cy", "bo", "ann"]]).status() == 204
    for name in ["ann", "bo", "cy"] { expect class.tallies(name) == [(12, 4, ["dee"])] }
    expect class.tallies("dee") == [(12, 4, ["ann", "bo", "cy"])]
  })
}

test "a student who has left the course can stay in a team, or join a late one" with scenarios {
  with_server(() => {
    class = scanned_class(copies(on_pigment, ["ann", "bo", "cy"]), teams: [["ann", "bo"]])
    expect class.admin.delete("{class.course}/people/{each("bo", "cy")}").status() == 204
    expect class.set_teams([["ann", "cy"]]).text_at("error") == "splits_team"
    expect class.set_teams([["ann", "bo", "cy"]]).status() == 204
    expect class.group_lines() == ["ann void 0", "bo void 0", "cy void 0"]
  })
}

test "a late team makes room for a source that wasn't among the earliest ten" with scenarios {
  with_server(() => {
    names = List.filled_by(12, n => "s{(n + 1).zero_pad(2)}")
    class = scanned_class(copies(on_pigment, names))
    expect class.tallies("s01") == [(12, 12, copy names[1..11])]
    expect class.set_teams([copy names[..11]]).status() == 204
    expect class.tallies("s01") == [(12, 12, ["s12"])]
  })
}

// Ann and Bo share their answer with each other, and the question with Cy too.
fn class_with_question() -> Class {
  answer = "{leaves_question} {on_pigment}"
  scanned_class([("ann", answer), ("bo", answer), ("cy", leaves_question)])
}

test "a late team and late material both count, in either order" with scenarios {
  with_server(() => {
    class = class_with_question()
    if each(false, true) {
      expect class.set_teams([["ann", "bo"]]).status() == 204
      expect class.tallies("ann") == [(13, 3, ["cy"])]
      expect class.supply(leaves_question).status() == 204
    } else {
      expect class.supply(leaves_question).status() == 204
      expect class.tallies("ann") == [(12, 2, ["bo"])]
      expect class.set_teams([["ann", "bo"]]).status() == 204
    }

    expect class.group_lines() == ["ann void 0", "bo void 0", "cy void 0"]
  })
}

test "a late team, late material and a notice that arrive together are all kept" with scenarios {
  with_server(() => {
    class = class_with_question()
    bos_case = class.case_of("bo")
    (team, material, notice) = simulate(
      only: [],
      () => tasks.all(
        () => class.set_teams([["ann", "bo"]]),
        () => class.supply(leaves_question),
        () => class.notify(bos_case, [0]),
      ),
    )

    expect team.status() == 204 and material.status() == 204
    expect class.group_lines() == ["ann void 0", "bo void 0", "cy void 0"]
    expect class.screener.get(bos_case).contains("Please explain.") == (notice.status() == 200)
  })
}

test "of two late teams that arrive together, neither undoes the other" with scenarios {
  with_server(() => {
    class =
      scanned_class([("ann", on_pigment), ("bo", on_pigment), ("cy", on_seeds), ("dee", on_seeds)])
    (first, second) = simulate(only: [], () => {
      tasks.all(() => class.set_teams([["ann", "bo"]]), () => class.set_teams([["cy", "dee"]]))
    })

    if first.status() == 204 {
      expect second.text_at("error") == "splits_team" and class.teams() == `[["ann","bo"]]`
      expect class.group_lines() == ["ann void 0", "bo void 0", "cy screening 10, dee screening 10"]
    } else {
      expect first.text_at("error") == "splits_team" and second.status() == 204
      expect class.teams() == `[["cy","dee"]]`
      expect class.group_lines() == ["ann screening 12, bo screening 12", "cy void 0", "dee void 0"]
    }
  })
}

test "whatever fails during a late team, it reaches every case or none" with scenarios {
  with_server(() => {
    class = scanned_class(copies(on_pigment))
    recorded = simulate(() => class.set_teams([["ann", "bo"]]))
    is_saved = class.teams() != "[]"
    if recorded.end is :status(204) { expect is_saved }
    if not is_saved {
      expect class.group_lines() == ["ann screening 12, bo screening 12"]
      expect class.set_teams([["ann", "bo"]]).status() == 204
    }

    expect class.group_lines() == ["ann void 0", "bo void 0"]
  })
}

// ## Adding to a notice

test "an added passage is answered, ruled on and appealed like any other" with scenarios {
  with_server(() => {
    Pair { class, ann, anns_case, .. } = pair_with_three_passages()
    _ = class.notify(anns_case, [2], "Explain.")
    added = add_to(class.screener, anns_case, [0])
    expect added.status() == 200 and added.text_at("stage") == "notified"
    expect added.json_at("notice.passages") == "[0,2]"
    expect added.text_at("notice.message") == "Explain."

    expect passages_in(ann.post("{anns_case}/open", "")) == [0, 2]
    expect refusal_in(deny(ann, anns_case, [2])) == "400 wrong_passages"
    expect deny(ann, anns_case, [0, 2]).status() == 200
    (pat, pia) = (class.add("pat", "panelist"), class.add("pia", "panelist"))
    expect vote(pat, anns_case, [0, 2], []).int_at("ruling.copied_words") == 22
    expect appeal_against(ann, anns_case, [0]).status() == 200
    expect vote(pia, anns_case, [], [0]).int_at("ruling.copied_words") == 10
  })
}

test "any screener adds to a notice, more than once, and a restart keeps it" with scenarios {
  with_server(() => {
    Pair { class, anns_case, bos_case, .. } = pair_with_three_passages()
    _ = class.notify(anns_case, [1])
    expect add_to(class.add("sue", "screener"), anns_case, [2]).status() == 200
    expect add_to(class.screener, anns_case, [0]).status() == 200
    kill()
    start([])
    expect class.screener.get(anns_case).json_at("notice.passages") == "[0,1,2]"
    expect refusal_in(class.notify(anns_case, [0])) == "409 wrong_stage"
    expect class.screener.get(bos_case).text_at("stage") == "screening"
  })
}

test "adding the wrong passages, or as the wrong person, changes nothing" with scenarios {
  with_server(() => {
    Pair { class, ann, bo, anns_case, .. } = pair_with_three_passages()
    sent = class.notify(anns_case, [0])
    wrong: List<List<Int>> = [[], [0, 1], [1, 1], [1, 3], [-1]]
    for ids in wrong {
      expect refusal_in(add_to(class.screener, anns_case, ids)) == "400 wrong_passages"
    }

    for other in [ann, bo, class.instructor, class.add("pat", "panelist")] {
      expect add_to(other, anns_case, [1]).status() == 403
    }

    sue = class.add("sue", "screener")
    expect class.admin.delete("{class.course}/people/sue").status() == 204
    for outsider in [sue, class.admin] { expect add_to(outsider, anns_case, [1]).status() == 404 }
    expect add_to(anonymous(), anns_case, [1]).status() == 401
    expect class.screener.get(anns_case).body == sent.body
  })
}

test "only a passage that stands is added, and it keeps the case alive" with scenarios {
  with_server(() => {
    Pair { class, ann, anns_case, .. } = pair_with_three_passages()
    _ = class.notify(anns_case, [0])
    expect class.supply(leaves_question).status() == 204
    expect refusal_in(add_to(class.screener, anns_case, [1])) == "400 wrong_passages"
    expect add_to(class.screener, anns_case, [2]).status() == 200
    expect class.supply(on_pigment).status() == 204
    expect ann.get(anns_case).text_at("stage") == "notified"
    _ = ann.post("{anns_case}/open", "")
    expect deny(ann, anns_case, [2]).status() == 200

    expect class.set_teams([["ann", "bo"]]).status() == 204
    expect ann.get(anns_case).text_at("stage") == "void"
  })
}

test "an addition doesn't bring back a void case" with scenarios {
  with_server(() => {
    Pair { class, anns_case, .. } = pair_with_three_passages()
    _ = class.notify(anns_case, [0])
    expect class.supply(on_pigment).status() == 204
    expect refusal_in(add_to(class.screener, anns_case, [2])) == "409 wrong_stage"
    expect class.screener.get(anns_case).text_at("stage") == "void"
  })
}

test "nothing is added before a notice, or after a dismissal" with scenarios {
  with_server(() => {
    Pair { class, anns_case, .. } = pair_with_three_passages()
    expect refusal_in(add_to(class.screener, anns_case, [0])) == "409 wrong_stage"
    expect refusal_in(add_to(class.screener, anns_case, [])) == "409 wrong_stage"
    _ = class.notify(anns_case, [0])
    _ = class.dismiss(anns_case, "She was first.")
    expect refusal_in(add_to(class.screener, anns_case, [1])) == "409 wrong_stage"
  })
}

test "nothing is added after the first ballot" with scenarios {
  with_server(() => {
    Pair { class, ann, anns_case, .. } = pair_with_three_passages(`{"panel_size":3}`)
    class.bring_to_hearing(ann, anns_case, [0])
    expect vote(class.add("pat", "panelist"), anns_case, [0], []).status() == 200
    expect refusal_in(add_to(class.screener, anns_case, [1])) == "409 wrong_stage"
    expect vote(class.add("pia", "panelist"), anns_case, [0], []).status() == 200
  })
}

test "a student who has replied is shown an added passage, and answers just that" with scenarios {
  with_server(() => {
    Pair { class, ann, anns_case, .. } = pair_with_three_passages()
    pat = class.add("pat", "panelist")
    class.bring_to_hearing(ann, anns_case, [2])
    first_reply = ann.get(anns_case).json_at("reply")
    expect add_to(class.screener, anns_case, [0]).text_at("stage") == "notified"
    kill()
    start([])
    unopened = ann.get(anns_case)
    expect passages_in(unopened) == [2] and unopened.json_at("reply") == first_reply
    expect not unopened.contains("reply_due") and not unopened.contains("pigment")
    expect vote(pat, anns_case, [0, 2], []).status() == 404

    opened = ann.post("{anns_case}/open", "")
    expect opened.text_at("stage") == "awaiting_reply" and passages_in(opened) == [0, 2]
    expect vote(pat, anns_case, [0, 2], []).status() == 404
    expect refusal_in(deny(ann, anns_case, [0, 2])) == "400 wrong_passages"
    expect deny(ann, anns_case, [0]).text_at("stage") == "hearing"
    expect refusal_in(deny(ann, anns_case, [0])) == "409 wrong_stage"

    ruled = vote(pat, anns_case, [0, 2], [])
    expect ruled.int_at("ruling.copied_words") == 22
    expect [0, 1].map(at => ruled.int_at("reply.answers.{at}.passage")) == [2, 0]
  })
}

test "an addition doesn't change the aliases that the student has seen" with scenarios {
  with_server(() => {
    class =
      scanned_class([("ann", "{on_pigment} One. {on_seeds}"), ("bo", on_pigment), ("cy", on_seeds)])
    (ann, anns_case, had_opened) = (class.student("ann"), class.case_of("ann"), each(false, true))
    _ = class.notify(anns_case, [1])
    if had_opened { _ = ann.post("{anns_case}/open", "") }
    _ = add_to(class.screener, anns_case, [0])
    opened = ann.post("{anns_case}/open", "")
    expect [0, 1].map(at => opened.text_at("passages.{at}.sources.0.student")).join(", ")
      == if had_opened { "Student 2, Student 1" } else { "Student 1, Student 2" }
  })
}

test "of an addition and a first ballot that arrive together, just one is taken" with scenarios {
  with_server(() => {
    Pair { class, ann, anns_case, .. } = pair_with_three_passages(`{"panel_size":3}`)
    pat = class.add("pat", "panelist")
    class.bring_to_hearing(ann, anns_case, [0])
    (added, voted) = simulate(only: [], () => {
      tasks.all(() => add_to(class.screener, anns_case, [1]), () => vote(pat, anns_case, [0], []))
    })

    passages = ann.get(anns_case).json_at("notice.passages")
    expect (added.status(), voted.status(), passages) is (200, 404, "[0,1]") | (409, 200, "[0]")
  })
}

test "an addition that arrives with the opening counts as opened only if it was shown"
    with scenarios {
  with_server(() => {
    Pair { class, ann, anns_case, .. } = pair_with_three_passages()
    _ = class.notify(anns_case, [0])
    (added, opened) = simulate(only: [], () => {
      tasks.all(
        () => add_to(class.screener, anns_case, [1]),
        () => ann.post("{anns_case}/open", ""),
      )
    })

    expect added.status() == 200
    expect ann.get(anns_case).text_at("stage")
      == if passages_in(opened) == [0, 1] { "awaiting_reply" } else { "notified" }
  })
}

test "of additions that arrive together, none is lost or made twice" with scenarios {
  with_server(() => {
    Pair { class, anns_case, .. } = pair_with_three_passages()
    sue = class.add("sue", "screener")
    _ = class.notify(anns_case, [1])
    (first, same, other) = simulate(
      only: [],
      () => tasks.all(
        () => add_to(class.screener, anns_case, [2]),
        () => add_to(sue, anns_case, [2]),
        () => add_to(sue, anns_case, [0]),
      ),
    )

    expect [first.status(), same.status()].sorted() == [200, 400] and other.status() == 200
    expect sue.get(anns_case).json_at("notice.passages") == "[0,1,2]"
  })
}

// ## Earlier assignments

test "a list of earlier assignments starts empty, keeps its order and is replaced" with scenarios {
  with_server(() => {
    (e, a) = two_courses([])
    f = a.another()
    for class in [e, f] { class.collect_and_scan([]) }
    expect a.list() == `{"assignments":[]}`
    lists: List<List<Class>> = [[f, e], [e, f], [f], []]
    for listed in lists {
      expect a.set_list(listed).status() == 204 and a.list() == list_of(listed)
      expect a.instructor.get("{a.assignment}/earlier").body == list_of(listed)
    }
  })
}

test "a list that's refused changes nothing" with scenarios {
  with_server(() => {
    (e, a) = two_courses([])
    other = new_class(prefix: "other.")
    five = [e] + List.filled_by(4, _ => e.another())
    for class in five + [other] { class.collect_and_scan([]) }
    expect a.set_list(five[..4]).status() == 204 and a.set_list([e]).status() == 204

    unknown = a.set_list([Class { ..e, assignment: "missing" }])
    expect unknown.status() == 404 and a.set_list([e, other]).body == unknown.body
    expect give_role(a.admin, other.course, "ivy", "screener").status() == 200
    long = "x".repeat(40_000)
    for hidden in [
      other,
      other.another(),
      Class { ..e, course: long },
      Class { ..e, assignment: long },
    ] {
      refused = a.set_list([hidden])
      expect refused.status() == 404 and refused.body == unknown.body
    }

    expect refusal_in(a.set_list([a])) == "409 not_scanned"
    expect refusal_in(a.set_list([e, e])) == "400 listed_twice"
    expect refusal_in(a.set_list(five)) == "409 full"
    expect a.screener.put("{a.assignment}/earlier", list_of([])).status() == 403
    for role in ["student", "panelist"] {
      expect a.add(role, role).get("{a.assignment}/earlier").status() == 403
    }

    expect a.admin.delete("{e.course}/people/ivy").status() == 204
    expect a.set_list([e]).body == unknown.body
    a.close()
    expect a.scan().status() == 200 and refusal_in(a.set_list([])) == "409 scanned"
    expect a.list() == list_of([e])
  })
}

test "an assignment is on at most four lists" with scenarios {
  with_server(() => {
    (e, fifth) = two_courses([])
    e.collect_and_scan([])
    four = List.filled_by(4, _ => fifth.another())
    for class in four { expect class.set_list([e]).status() == 204 }
    expect refusal_in(fifth.set_list([e])) == "409 full" and fifth.list() == list_of([])
    expect four[0].set_list([e]).status() == 204
    expect four[1].set_list([]).status() == 204

    statuses = simulate(only: [], () => {
      tasks.map_index(2, n => (if n == 0 { fifth } else { four[1] }).set_list([e]).status())
    })

    expect statuses.sorted() == [204, 409]
  })
}

// An earlier source as staff are sent it.
fn Class.source_json(self, name: Str) -> Text {
  json.object()
    .put("student", name)
    .put("handed_in", "earlier")
    .put("course", @entry().course)
    .put("assignment", @entry().assignment)
    .finish()
}

test "earlier work is a source, whose author and course only staff see" with scenarios {
  with_server(() => {
    (e, a) = two_courses(["eve", "ann", "bo"])
    ann = a.student("ann")
    e.collect_and_scan([("eve", on_pigment)])
    a.collect([("ann", on_pigment), ("bo", on_seeds)])
    expect a.set_list([e]).status() == 204
    if each(false, true) {
      expect a.admin.delete("{e.course}/people/ivy").status() == 204
    }

    expect a.scan().body == `{"cases":1,"groups":1}`
    anns_case = a.case_of("ann")
    expect naming_message(a.notify(anns_case, [0], "Ask eve.")).contains("eve")
    expect a.uphold(ann, anns_case) == 12
    if each(false, true) {
      kill()
      start([])
    }

    expect a.tallies("ann") == [(12, 2, ["eve"])] and a.list() == list_of([e])
    for staff in [a.screener, log_in("pat")] {
      expect staff.get(anns_case).json_at("passages.0.sources") == "[{e.source_json("eve")}]"
    }

    seen = ann.get(anns_case)
    expect seen.json_at("passages.0.sources") == `[{"student":"Student 1","handed_in":"earlier"}]`
    expect seen.text_at("ruling.findings.0.outcome") == "upheld"
    for hidden in ["eve", e.entry().course, e.entry().assignment] {
      expect not seen.contains(hidden)
    }

    expect e.group_lines().is_empty()
    expect a.screener.get("{e.assignment}/submissions/eve").status() == 404
    expect a.screener.get("{a.assignment}/submissions/eve").status() == 404
  })
}

test "an earlier submission links cases, but a match between two links nothing" with scenarios {
  with_server(() => {
    // Eve and Fay share a sentence. Ann and Cy copy other parts of Eve's, and Bo part of Fay's.
    (e, a) = two_courses(["eve", "fay", "ann", "bo", "cy"])
    e.collect_and_scan([
      ("eve", "{on_pigment} {on_seeds}"),
      ("fay", "{on_seeds} {leaves_question}"),
    ])
    essays: List<(Text, Text)> = [
      ("ann", on_pigment),
      ("bo", leaves_question),
      ("cy", "light and reflects the rest. Seeds wait under"),
    ]
    a.collect_and_scan(essays, [e])
    expect a.group_lines() == ["ann screening 12, cy screening 8", "bo screening 13"]
    expect a.tallies("ann") == [(12, 2, ["eve"])] and a.tallies("cy") == [(8, 2, ["eve"])]
    expect a.tallies("bo") == [(13, 2, ["fay"])]
    expect e.group_lines() == ["eve screening 10, fay screening 10"]
    expect e.tallies("eve") == [(10, 2, ["fay"])] and e.tallies("fay") == [(10, 2, ["eve"])]
  })
}

test "my own work and my teammates' aren't my sources, but teams don't chain" with scenarios {
  with_server(() => {
    (e, a) = two_courses(["ann", "eve", "bo"])
    expect e.set_teams([["ann", "eve"]]).status() == 204
      and a.set_teams([["ann", "bo"]]).status() == 204
    e.collect_and_scan([("ann", on_pigment), ("eve", on_pigment)])
    a.collect_and_scan([("ann", on_pigment), ("bo", on_pigment)], [e])
    expect a.group_lines() == ["bo screening 12"] and a.tallies("bo") == [(12, 4, ["eve"])]
  })
}

test "an earlier team excuses only the work of its own assignment" with scenarios {
  with_server(() => {
    (e, a) = two_courses(["ann", "eve"])
    f = e.another()
    expect e.set_teams([["ann", "eve"]]).status() == 204
    for class in [e, f] { class.collect_and_scan([("eve", on_pigment)]) }
    a.collect_and_scan([("ann", on_pigment), ("eve", on_pigment)], [e, f])
    expect a.screener.get(a.case_of("ann")).json_at("passages.0.sources")
      == `[F,{"student":"eve","handed_in":"after"}]`.replace("F", f.source_json("eve"))
    expect a.tallies("eve") == [(12, 4, ["ann"])]
  })
}

test "earlier work is matched by the later assignment's policy" with scenarios {
  with_server(() => {
    (spring, a) = two_courses(["eve", "ann"])
    e = spring.another(`{"shortest_match":50}`)
    e.collect_and_scan([("eve", on_pigment)])
    a.collect_and_scan([("ann", on_pigment)], [e])
    expect e.supply("Their pigment").status() == 204 and a.group_lines() == ["ann screening 10"]
  })
}

test "a listed assignment's material is supplied in all the work" with scenarios {
  with_server(() => {
    (e, a) = two_courses(["eve", "ann", "bo", "cy"])
    answer = "{leaves_question} {on_pigment}"
    expect e.supply(leaves_question).status() == 204
    e.collect_and_scan([("eve", answer)])
    a.collect_and_scan([("ann", answer), ("bo", leaves_question), ("cy", leaves_question)], [e])
    expect a.group_lines() == ["ann screening 12"] and a.tallies("ann") == [(12, 2, ["eve"])]
    expect "{a.screener.get(a.case_of("ann")).text_at("passages.0.text")}." == on_pigment
  })
}

test "a listed assignment's own list isn't followed, and each submission has its own alias"
    with scenarios {
  with_server(() => {
    (e, a) = two_courses(["eve", "gil", "fay", "ann"])
    (f, b) = (e.another(), a.another())
    e.collect_and_scan([("eve", on_pigment), ("gil", on_seeds)])
    f.collect_and_scan([("fay", on_pigment), ("eve", on_pigment)], [e])
    a.collect_and_scan([("ann", "{on_pigment} {on_seeds}")], [f])
    expect a.tallies("ann") == [(12, 3, ["fay", "eve"])]

    b.collect_and_scan([("ann", "{on_pigment} {on_seeds}")], [f, e])
    expect b.tallies("ann") == [(12, 4, ["fay", "eve", "eve"]), (10, 2, ["gil"])]
    expect b.notify(b.case_of("ann"), [0, 1]).json_at("passages.0.sources")
      == "[{f.source_json("fay")},{f.source_json("eve")},{e.source_json("eve")}]"
    opened = a.student("ann").post("{b.case_of("ann")}/open", "")
    for n, at in ["0.sources.0", "0.sources.1", "0.sources.2", "1.sources.0"] {
      expect opened.text_at("passages.{at}.student") == "Student {n + 1}"
    }
  })
}

test "an earlier source can't be named throughout its case's group" with scenarios {
  with_server(() => {
    (e, a) = two_courses(["eve", "fay", "ann", "bo", "cy"])
    e.collect_and_scan([("eve", on_pigment), ("bo", on_pigment), ("fay", leaves_question)])
    a.collect_and_scan(
      [("ann", "{on_pigment} {on_seeds}"), ("bo", on_seeds), ("cy", leaves_question)],
      [e],
    )
    expect a.tallies("ann")[0].2 == ["eve", "bo"] and a.tallies("bo") == [(10, 2, ["ann"])]

    (bos_case, pat) = (a.case_of("bo"), a.add("pat", "panelist"))
    expect naming_message(a.notify(bos_case, [0], "Ask Eve.")).contains("eve")
    a.bring_to_hearing(a.student("bo"), bos_case, [0])
    expect naming_message(vote(pat, bos_case, [0], [], "It's Eve's.")).contains("eve")
    expect vote(pat, bos_case, [0], [], "Bo copied it, but not from Fay.").status() == 200
    expect a.notify(a.case_of("cy"), [0], "It isn't Eve's or Bo's.").status() == 200
  })
}

// ## Late changes to earlier assignments

test "late material reaches a later course that the caller doesn't teach" with scenarios {
  with_server(() => {
    (e, a) = two_courses(["eve", "ann", "bo"])
    (ann, answer) = (a.student("ann"), "{leaves_question} {on_pigment}")
    e.collect_and_scan([("eve", answer)])
    a.collect_and_scan([("ann", answer), ("bo", leaves_question)], [e])
    expect a.uphold(ann, a.case_of("ann")) == 25

    ida = e.add("ida", "instructor")
    added = Class { ..e, instructor: ida }.supply(leaves_question)
    expect added.status() == 204 and added.body == ""
    revised = ann.get(a.case_of("ann"))
    expect revised.text_at("ruling.findings.0.outcome") == "upheld"
    expect revised.int_at("ruling.copied_words") == 12 and a.tallies("ann") == [(12, 2, ["eve"])]
    expect a.group_lines() == ["ann ruled 12", "bo void 0"]
    for path in [a.case_of("ann"), "{a.assignment}/earlier"] {
      expect ida.get(path).status() == 404
    }
  })
}

test "a late team reaches later cases, and late material never reaches earlier ones"
    with scenarios {
  with_server(() => {
    (e, a) = two_courses(["ann", "eve"])
    ann = a.student("ann")
    e.collect_and_scan([("ann", on_pigment), ("eve", on_pigment)])
    earlier_case = e.screener.get(e.case_of("eve")).body
    a.collect_and_scan([("ann", on_pigment)], [e])
    expect a.tallies("ann") == [(12, 3, ["eve"])] and a.uphold(ann, a.case_of("ann")) == 12

    change = each("earlier team", "later team", "later material")
    if change == "earlier team" {
      expect e.set_teams([["ann", "eve"]]).status() == 204
      expect e.group_lines() == ["ann void 0", "eve void 0"]
    } else {
      reply = if change == "later team" {
        a.set_teams([["ann", "eve"]])
      } else {
        a.supply(on_pigment)
      }

      expect reply.status() == 204 and e.group_lines() == ["ann screening 12, eve screening 12"]
      expect e.screener.get(e.case_of("eve")).body == earlier_case
    }

    expect a.group_lines() == ["ann void 0"]
    expect ann.get(a.case_of("ann")).text_at("ruling.findings.0.outcome") == "set_aside"
  })
}

test "whoever has been an earlier source can't be named, whatever a fair scan leaves"
    with scenarios {
  with_server(() => {
    names = List.filled_by(11, n => "s{(n + 1).zero_pad(2)}")
    (e, a) = two_courses(names + ["ann", "bo"])
    e.collect_and_scan(copies(on_pigment, names))
    a.collect_and_scan([("ann", "{on_pigment} {on_seeds}"), ("bo", on_seeds)], [e])
    expect e.set_teams([["ann", "s01"]]).status() == 204
    expect a.tallies("ann")[0] == (12, 12, copy names[1..])

    // A step saves the case as the fair scan left it.
    (anns_case, pat) = (a.case_of("ann"), a.add("pat", "panelist"))
    a.bring_to_hearing(a.student("ann"), anns_case, [0])
    for name in ["s01", "s11"] {
      expect naming_message(vote(pat, anns_case, [0], [], "Ask {name}.")).contains(name)
    }

    expect naming_message(a.notify(a.case_of("bo"), [0], "Ask s01.")).contains("s01")
    expect a.notify(a.case_of("bo"), [0], "The scan didn't list s11.").status() == 200
  })
}

test "whatever fails during a late change, it reaches both assignments or neither" with scenarios {
  set_time_limit(2m)
  with_server(() => {
    (e, a) = two_courses(["ann", "eve"])
    is_team = each(false, true)
    e.collect_and_scan([("ann", on_pigment), ("eve", on_pigment)])
    a.collect_and_scan([("ann", on_pigment)], [e])
    reply =
      simulate(() => if is_team { e.set_teams([["ann", "eve"]]) } else { e.supply(on_pigment) })
    is_saved = e.teams() != "[]" or e.screener.get("{e.assignment}/materials").contains(on_pigment)
    if reply.end is :status(204) { expect is_saved }
    if is_saved {
      expect e.group_lines() + a.group_lines() == ["ann void 0", "eve void 0", "ann void 0"]
    } else {
      expect e.group_lines() == ["ann screening 12, eve screening 12"]
      expect a.group_lines() == ["ann screening 12"]
    }
  })
}

test "late changes to an assignment and to two that it lists are all taken together"
    with scenarios {
  with_server(() => {
    (e, a) = two_courses(["ann", "eve", "fay"])
    f = e.another()
    e.collect_and_scan([("eve", "{on_pigment} Also: {leaves_question}")])
    f.collect_and_scan([("fay", "{on_seeds} Then: {on_pigment}")], [e])
    a.collect_and_scan([("ann", "{on_pigment} {on_seeds} {leaves_question}")], [f, e])
    replies = simulate(only: [], () => tasks.map_index(3, n => match n {
      0 => e.supply(on_pigment)
      1 => f.set_teams([["ann", "fay"]])
      else => a.supply(leaves_question)
    }))

    expect replies.map(reply => reply.status()) == [204, 204, 204]
    expect a.group_lines() == ["ann void 0"] and f.group_lines() == ["fay void 0"]
  })
}

test "late material is never missed by a list and a scan that arrive with it" with scenarios {
  with_server(() => {
    (e, a) = two_courses(["ann", "eve"])
    answer = "{leaves_question} {on_pigment}"
    e.collect_and_scan([("eve", answer)])
    a.collect([("ann", answer)])
    if each(false, true) { expect a.set_list([e]).status() == 204 }
    (added, (listed, scanned)) = simulate(only: [], () => {
      tasks.all(() => e.supply(leaves_question), () => (a.set_list([e]), a.scan()))
    })

    expect added.status() == 204 and listed.status() == 204 and scanned.status() == 200
    expect a.tallies("ann") == [(12, 2, ["eve"])]
  })
}

test "a list that arrives with the scan is either scanned or refused" with scenarios {
  with_server(() => {
    (e, a) = two_courses(["ann", "eve"])
    e.collect_and_scan([("eve", on_pigment)])
    a.collect([("ann", on_pigment)])
    (listed, scanned) = simulate(only: [], () => tasks.all(() => a.set_list([e]), () => a.scan()))
    if listed.status() == 204 {
      expect scanned.int_at("cases") == 1 and a.list() == list_of([e])
    } else {
      expect refusal_in(listed) == "409 scanned"
      expect scanned.int_at("cases") == 0 and a.list() == list_of([])
    }
  })
}

// ## What an instructor goes on seeing

test "an instructor sees that a final finding was set aside" with scenarios {
  with_server(() => {
    class = scanned_class([
      ("ann", "{on_pigment} One. {on_seeds}"),
      ("bo", "{on_pigment} Two. {on_seeds}"),
    ])
    (ann, anns_case, ivy) = (class.student("ann"), class.case_of("ann"), class.instructor)
    class.bring_to_hearing(ann, anns_case, [0, 1])
    expect vote(class.add("pat", "panelist"), anns_case, [0, 1], []).status() == 200
    expect appeal_against(ann, anns_case, [0, 1]).status() == 200
    expect vote(class.add("pia", "panelist"), anns_case, [0], [1]).status() == 200
    expect ruling_line(ivy.get(anns_case)) == "final upheld overturned 12"

    expect class.supply(on_pigment).status() == 204
    expect ivy.get(anns_case).status() == 200
    expect ruling_line(ivy.get(anns_case)) == "final set_aside overturned 0"

    expect class.set_teams([["ann", "bo"]]).status() == 204
    kill()
    start([])
    expect ruling_line(ivy.get(anns_case)) == "void set_aside set_aside 0"
    listed = ivy.get("{class.course}/cases?stage=void")
    expect listed.int_at("items.size") == 1 and listed.text_at("items.0.student") == "ann"
    expect ivy.get(class.case_of("bo")).status() == 404
  })
}

test "an instructor who never looked sees what another course's material set aside" with scenarios {
  with_server(() => {
    (e, a) = two_courses(["bo", "ann"])
    e.collect_and_scan([("bo", on_pigment)])
    a.collect_and_scan([("ann", on_pigment)], [e])
    anns_case = a.case_of("ann")
    expect a.uphold(a.student("ann"), anns_case) == 12
    wait(day * 14)

    ida = e.add("ida", "instructor")
    expect Class { ..e, instructor: ida }.supply(on_pigment).status() == 204
    seen = a.instructor.get(anns_case)
    expect seen.status() == 200 and ruling_line(seen) == "void set_aside 0"
    expect ida.get(anns_case).status() == 404
    expect seen.json_at("aliases")
      == `[{"alias":"Student 1","student":"bo","course":"COURSE","assignment":"ID"}]`
        .replace("COURSE", e.entry().course)
        .replace("ID", e.entry().assignment)
  })
}

// ## Aliases

data ListedAlias is Json { alias: Text, student: Text }

// The `aliases` that staff get, if these students are "Student 1" and so on.
fn aliases_for(names: [Text]) -> Text {
  json.encode(List.filled_by(names.size, at => ListedAlias {
    alias: "Student {at + 1}",
    student: names[at],
  }))
}

test "an alias isn't given to another source after a late team" with scenarios {
  with_server(() => {
    class =
      scanned_class([("cy", on_pigment), ("bo", on_seeds), ("ann", "{on_pigment} One. {on_seeds}")])
    (ann, anns_case) = (class.student("ann"), class.case_of("ann"))
    sent = class.notify(anns_case, [1])
    expect sources_in(ann.post("{anns_case}/open", "")) == [["Student 1"]]
    expect deny(ann, anns_case, [1]).status() == 200
    added = add_to(class.screener, anns_case, [0])
    expect ann.post("{anns_case}/open", "").status() == 200
    expect deny(ann, anns_case, [0]).status() == 200

    expect class.set_teams([["ann", "bo"]]).status() == 204
    kill()
    start([])
    seen = ann.get(anns_case)
    expect sources_in(seen) == [["Student 2"], []] and not seen.contains("aliases")
    expect sent.json_at("aliases") == "[]"
    expect added.json_at("aliases") == `[{"alias":"Student 1","student":"bo"}]`
    expect class.add("pat", "panelist").get(anns_case).json_at("aliases")
      == aliases_for(["bo", "cy"])
  })
}

test "a late source gets the next alias, and only an opened case has any" with scenarios {
  with_server(() => {
    names = List.filled_by(12, n => "s{(n + 1).zero_pad(2)}")
    class = scanned_class(copies(on_pigment, names))
    (first, second) = (class.case_of("s01"), class.case_of("s02"))
    for case in [first, second] { expect class.notify(case, [0]).status() == 200 }
    expect sources_in(class.student("s01").post("{first}/open", ""))
      == [List.filled_by(10, n => "Student {n + 1}")]

    expect class.set_teams([copy names[..11]]).status() == 204
    expect sources_in(class.student("s01").get(first)) == [["Student 11"]]
    expect class.screener.get(first).json_at("aliases") == aliases_for(names[1..])
    expect sources_in(class.student("s02").post("{second}/open", "")) == [["Student 1"]]
    expect class.screener.get(second).json_at("aliases") == aliases_for(["s12"])
  })
}

// Ann has four sentences, and each of 24 others has most of them. So a late team can bring new
// sources into several passages at once.
test "whatever happens to a case, its aliases are its sources in the order they were shown" (
  seed: u64,
) with scenarios {
  set_time_limit(5m)
  with_server(() => {
    var rng = random.new(seed)
    sentences: List<Text> = [on_pigment, on_seeds, leaves_question, on_roots]
    others = List.filled_by(24, n => "s{n}")
    class = scanned_class(
      [("ann", sentences.join(" ann "))] + others.map(name => {
        (name, "{name} " + sentences.filter(_ => rng.below(5) > 1).join(" {name} "))
      })
    )

    (ann, anns_case) = (class.student("ann"), class.case_of("ann"))
    expect class.notify(anns_case, [rng.below(4)]).status() == 200
    var team: List<Text> = ["ann"], shown = List<Text>()
    for _ in 0..24 {
      match rng.below(16) {
        0..=4 => _ = add_to(class.screener, anns_case, [rng.below(4)])
        5..=9 => expect ann.post("{anns_case}/open", "").status() == 200
        10 => expect class.supply(sentences[rng.below(4)]).status() == 204
        else => {
          for _ in 0..2 { _ = team.push_unique(others[rng.below(others.size)]) }
          expect class.set_teams([team]).status() == 204
        }
      }

      (own, staff) = (ann.get(anns_case), class.screener.get(anns_case))
      sources = passages_in(own).map(id => sources_in(staff)[id])
      for name in sources.flat_map(names => names) { _ = shown.push_unique(name) }
      expect sources_in(own) == sources.map(names => {
        names.map(name => "Student {(shown.find(name) else panic("it was just added")) + 1}")
      })

      expect not own.contains("aliases")
    }

    expect class.screener.get(anns_case).json_at("aliases") == aliases_for(shown)
  })
}

// ## A plain version of late changes

// The student who wrote each of the plain version's essays.
fn author(essay: Int) -> Text { "student{essay}" }

fn essays_of(plain: PlainClass) -> List<(Text, Text)> {
  List.filled_by(plain.essays.size, at => (author(at), plain.essays[at].words.join(" ")))
}

fn Class.expect_same_as(self, plain: PlainClass) {
  listed = @listed_groups().map(group => group.map(case => (case.student, case.shared_words)))
  expect listed
    == plain.groups().map(group => group.map(case => (author(case.essay), case.shared_words())))
  for case in plain.cases {
    expected = plain.tallies(case)
      .map(((count, found_in, sources)) => (count, found_in, sources.map(author)))
    expect @tallies(author(case.essay)) == expected
  }
}

// The names in each team, in any order. `teams` has the team of each essay's author.
fn named_teams(teams: [Int?], edit rng: random.Rng) -> List<List<Text>> {
  var essays = List.filled_by(teams.size, at => at), members = Map<Int, List<Text>>()
  rng.shuffle(edit essays)
  for at in essays {
    if teams[at] is some(team) { members.get_or_insert(team, []).push(author(at)) }
  }

  members.values().filter(team => team.size > 1)
}

// A closed assignment that has the plain version's essays and teams.
fn class_like(plain: PlainClass, edit rng: random.Rng) -> Class {
  class = closed_class(essays_of(plain), short_matches)
  teams = named_teams(plain.essays.map(essay => essay.team), edit rng)
  if not teams.is_empty() { expect class.set_teams(teams).status() == 204 }
  class
}

test "whenever material is added, the cases agree with a plain version" (seed: u64) with scenarios {
  set_time_limit(5m)
  with_server(() => {
    var rng = random.new(seed), headings = copy plain_cases.headings
    var plain = PlainClass { essays: plain_cases.random_essays(edit rng, 6), supplied: [] }
    class = class_like(plain, edit rng)
    rng.shuffle(edit headings)
    scanned_before = rng.below(2)
    for at, heading in headings {
      if at == scanned_before {
        expect class.scan().status() == 200
        plain.scan()
        class.expect_same_as(plain)
      }

      expect class.supply(heading).status() == 204
      plain.supply(heading)
      class.expect_same_as(plain)
    }
  })
}

// Tries the same late material or late teams on the assignment and on its plain version.
fn Class.change_like(self, edit plain: PlainClass, edit rng: random.Rng) {
  if rng.below(4) == 0 {
    heading = plain_cases.headings[rng.below(3)]
    expect @supply(heading).status() == 204
    plain.supply(heading)
  } else {
    teams = plain.random_teams(edit rng)
    reply = @set_teams(named_teams(teams, edit rng))
    expect reply.status() == if plain.set_late_teams(teams) { 204 } else { 409 }
  }
}

test "whatever teams are tried after the scan, the cases agree with a plain version" (seed: u64)
    with scenarios {
  set_time_limit(5m)
  with_server(() => {
    var rng = random.new(seed)
    var plain = PlainClass { essays: plain_cases.random_essays(edit rng, 6), supplied: [] }
    class = class_like(plain, edit rng)
    expect class.scan().status() == 200
    plain.scan()
    for _ in 0..6 {
      class.change_like(edit plain, edit rng)
      class.expect_same_as(plain)
    }
  })
}

// Gives the assignment the plain version's essays and teams, and scans them both.
fn Class.scan_like(self, edit plain: PlainClass, listed: [Class], edit rng: random.Rng) {
  expect @set_teams(named_teams(plain.essays.map(essay => essay.team), edit rng)).status() == 204
  @collect_and_scan(essays_of(plain).filter(((_, text)) => not text.is_empty()), listed)
  plain.scan()
}

test "whatever changes in an assignment or those it lists, the cases agree with a plain version" (
  seed: u64,
) with scenarios {
  set_time_limit(5m)
  with_server(() => {
    var rng = random.new(seed)
    var essays = plain_cases.random_essays(edit rng, 15)
    for edit essay in essays {
      if rng.below(3) == 0 { essay.words.clear() }
    }

    (spring, autumn) = two_courses(List.filled_by(5, at => author(at)))
    policy = json.object().put("shortest_match", plain_cases.shortest_match).finish()
    listed = [spring, autumn].map(class => class.another(policy))
    later = autumn.another(policy)
    var plain = PlainClass { essays: essays.split_off(10), supplied: [] }
    for class in listed {
      var earlier = PlainClass { essays: essays.split_off(essays.size - 5), supplied: [] }
      class.scan_like(edit earlier, [], edit rng)
      plain.listed.push(earlier)
    }

    later.scan_like(edit plain, listed, edit rng)
    later.expect_same_as(plain)
    for _ in 0..6 {
      changed = rng.below(3)
      if listed.get(changed) is some(class) {
        class.change_like(edit plain.listed[changed], edit rng)
        plain.go_by_fair_scan()
      } else {
        later.change_like(edit plain, edit rng)
      }

      later.expect_same_as(plain)
      for at, class in listed { class.expect_same_as(plain.listed[at]) }
    }
  })
}

// ## Every route

// The next two tests find each route by themselves. A customer here is one course.
fn set_up_customer(name: Str) -> Customer {
  names = ["ann", "bo", "cy", "di"].map(first => "{name}{first}")
  class = new_class(names, short_matches_panel_of_three, name)
  students = class.students.values()
  spare = class.add("{name}ida", "instructor")
  _ = class.supply("{name} asks why")
  _ = class.set_teams([["{name}ann", "{name}bo"], ["{name}cy", "{name}di"]])
  for student in students[..3] {
    _ = class.hand_in(student, "{name} says that leaves are green")
  }

  _ = class.screener.get("{class.assignment}/submissions/{name}ann")

  // In the quiz, every student has the same two passages.
  quiz = class.another(title: "{name} quiz")
  quiz.collect(List.filled_by(4, n => (names[n], "{on_light}, says {name}. {n} {n}. {on_roots}")))
  expect quiz.scan().status() == 200 and quiz.groups().int_at("groups.size") == 1
  unanswered = class.another()
  unanswered.close()
  expect unanswered.scan().status() == 200 and class.set_list([quiz, unanswered]).status() == 204
  (pat, pia) = (class.add("{name}pat", "panelist"), class.add("{name}pia", "panelist"))
  case = quiz.case_of(names[0])
  _ = quiz.notify(quiz.case_of(names[1]), [0])
  expect add_to(quiz.screener, quiz.case_of(names[1]), [1]).status() == 200
  quiz.bring_to_hearing(students[0], case, [0, 1])
  _ = vote(pat, case, [0, 1], [])
  _ = appeal_against(students[0], case, [0, 1])
  _ = vote(pia, case, [0], [1])
  _ = quiz.screener.get("{quiz.course}/cases")
  _ = quiz.dismiss(quiz.case_of(names[3]))
  Customer {
    people: [class.instructor, class.screener, pat, pia, students[0]],
    leavers: [(spare, class.admin.new_request("DELETE", "{class.course}/people/{name}ida", ""))],
    staff: [class.admin],
    staff_only: ["POST /courses", "/courses/:course/people/*"],
  }
}

test "each route keeps courses apart" with scenarios {
  set_time_limit(5m)
  access_test.run(with_server, set_up_customer)
}

test "no sequence of requests breaks a rule" (seed: request_search.Seed) with scenarios {
  set_time_limit(5m)

  // The next test's search gets these to save.
  request_search.run(with_server, seed, set_up_customer, except: [
    "POST /courses/:course/cases/:id/notice",
    "POST /courses/:course/cases/:id/notice/passages",
    "POST /courses/:course/cases/:id/open",
    "POST /courses/:course/cases/:id/reply",
    "POST /courses/:course/cases/:id/ballots",
    "POST /courses/:course/cases/:id/appeal",
  ])
}

// The search can't follow a new case's id, so it seldom takes one far. This leaves a case waiting
// for each step: a notice, an addition, opening it, a reply, a ballot, an appeal and its ballot.
fn set_up_hearings(name: Str) -> Customer {
  names = List.filled_by(4, n => "{name}student{n}")
  (yan, zed, xia) = ("{name}yan", "{name}zed", "{name}xia")
  class = new_class(names + [yan, zed, xia], short_matches, name)
  students = names.map(each => class.student(each))
  (pat, pia) = (class.add("{name}pat", "panelist"), class.add("{name}pia", "panelist"))
  essays = List.filled_by(4, n => (names[n], "{on_light}. {n}. {on_roots}"))
  class.collect(essays + copies(on_light, [yan, zed]) + [(xia, "{on_light}. Also. {on_roots}")])
  expect class.scan().status() == 200 and class.notify(class.case_of(yan), [0]).status() == 200
  _ = class.student(yan).get("{class.course}/cases")
  expect class.notify(class.case_of(xia), [0]).status() == 200
  for n, student in students {
    case = class.case_of(names[n])
    expect class.notify(case, [0]).status() == 200
    expect add_to(class.screener, case, [1]).status() == 200
    expect student.post("{case}/open", "").status() == 200
    if n >= 1 { expect deny(student, case, [0, 1]).status() == 200 }
    if n >= 2 { expect vote(pat, case, [0, 1], []).status() == 200 }
    if n >= 3 { expect appeal_against(student, case, [0, 1]).status() == 200 }
  }

  expect class.supply("Deep soil").status() == 204
  others: List<TestClient> = [class.instructor, class.screener, pat, pia, class.student(yan)]
  Customer { people: others + students }
}

// A run takes about 20 s, so this has fewer seeds than the library's 128.
type HearingSeed = u8 where it < 32

test "no sequence of requests breaks a rule in a hearing" (seed: HearingSeed) with scenarios {
  set_time_limit(5m)

  // The last test's search gets these to save.
  request_search.run(with_server, seed, set_up_hearings, except: [
    "POST /courses",
    "PUT /courses/:course/people/:name",
    "DELETE /courses/:course/people/:name",
    "PUT /courses/:course/assignments/:id/teams",
  ])
}
