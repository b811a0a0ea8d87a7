// A case's way from screening to the end of an appeal.
import tasks
import server/scenarios { count_writes_containing, day, kill, start, wait }
import ../main { with_server }
import ./helpers {
  Pair, appeal_against, copies, deny, log_in, on_pigment, on_roots, pair_with_two_passages,
  refusal_in, ruling_line, scanned_class, vote,
}

// ## Screening

test "a screener sees every passage, and chooses which to ask about" with scenarios {
  with_server(() => {
    Pair { class, bos_case, anns_case, .. } = pair_with_two_passages()
    seen = class.screener.get(bos_case)
    expect seen.text_at("stage") == "screening" and seen.int_at("passages.size") == 2
    expect seen.text_at("passages.0.text")
      == "LEAVES catch the light (second part) with green pigment"
    expect seen.json_at("passages.0.supplied") == `["second part"]`
    expect seen.int_at("passages.0.words") == 7
    expect seen.json_at("passages.0.sources") == `[{"student":"ann.lee","handed_in":"before"}]`

    expect class.notify(bos_case, [2]).text_at("error") == "wrong_passages"
    expect class.notify(bos_case, [1]).json_at("notice.passages") == "[1]"
    expect class.notify(bos_case, [0]).text_at("error") == "wrong_stage"
    dismissed = class.dismiss(anns_case, "She was first.")
    expect dismissed.text_at("screening.dismissed_because") == "She was first."

    listed = class.screener.get("{class.course}/cases?stage=notified")
    expect listed.int_at("items.size") == 1 and listed.text_at("items.0.student") == "bo.diaz"
  })
}

test "nobody but a screener learns of a case that's being screened" with scenarios {
  with_server(() => {
    Pair { class, bo, bos_case, .. } = pair_with_two_passages()
    for other in [bo, class.instructor, class.add("pat", "panelist")] {
      expect other.get(bos_case).status() == 404
      expect other.get("{class.course}/cases").int_at("items.size") == 0
      expect other.post("{bos_case}/dismissal", `{"reason":"No."}`).status() == 403
    }
  })
}

test "a screener lists cases a page at a time" with scenarios {
  with_server(() => {
    class = scanned_class(copies(on_pigment))
    path = "{class.course}/cases"
    first = class.screener.get("{path}?limit=1")
    rest = class.screener.get("{path}?from={first.text_at("next")}&limit=200")
    for page in [first, rest] { expect page.int_at("items.size") == 1 }
    expect [first, rest].map(page => page.text_at("items.0.student")).sorted() == ["ann", "bo"]
    expect rest.json_at("next") == "null"
    for query in ["limit=0", "limit=201", "stage=guilty"] {
      expect class.screener.get("{path}?{query}").status() == 400
    }
  })
}

test "a student hears of a dismissal only after a notice, and never why" with scenarios {
  with_server(() => {
    Pair { class, ann, bo, anns_case, bos_case } = scanned_class(copies(on_pigment)).pair()
    expect class.notify(anns_case, [0]).status() == 200
    for case in [anns_case, bos_case] {
      expect class.dismiss(case, "A stock phrase.").status() == 200
    }

    seen = ann.get(anns_case)
    expect seen.text_at("stage") == "dismissed" and seen.json_at("passages") == "[]"
    expect not seen.contains("stock phrase")
    expect bo.get(bos_case).status() == 404
  })
}

// ## The student's reply

test "a student opens the notice, and sees only the chosen passages of their own work"
    with scenarios {
  with_server(() => {
    Pair { class, ann, bo, bos_case, .. } = pair_with_two_passages()
    _ = class.notify(bos_case, [1])
    expect bo.get("{class.course}/cases").text_at("items.0.stage") == "notified"
    expect bo.get(bos_case).int_at("passages.size") == 0
    expect deny(bo, bos_case, [1]).text_at("error") == "wrong_stage"

    opened = bo.post("{bos_case}/open", "")
    expect opened.int_at("passages.size") == 1 and opened.text_at("passages.0.text") == on_roots
    expect opened.json_at("passages.0.sources") == `[{"student":"Student 1","handed_in":"before"}]`
    for hidden in ["ann.lee", "Ann Lee", "ferns", "pigment", "screening"] {
      expect not opened.contains(hidden)
    }

    expect ann.get(bos_case).status() == 404 and deny(ann, bos_case, [1]).status() == 404
    expect class.screener.post("{bos_case}/open", "").status() == 403
    expect deny(bo, bos_case, [0, 1]).text_at("error") == "wrong_passages"
    expect deny(bo, bos_case, [1]).text_at("stage") == "hearing"
    expect class.screener.get(bos_case).text_at("reply.answers.0.explanation") == "I wrote it."
  })
}

test "opening a notice again saves nothing" with scenarios {
  with_server(() => {
    Pair { class, bo, bos_case, .. } = pair_with_two_passages()
    class.bring_to_hearing(bo, bos_case, [0])
    writes = count_writes_containing("I wrote it.")
    client = if each(false, true) { bo.with_header("idempotency-key", "again") } else { bo }
    expect client.post("{bos_case}/open", "").body == bo.get(bos_case).body
    expect count_writes_containing("I wrote it.") == writes > 0
  })
}

test "a student who has left the course can still reply, but can't hand in" with scenarios {
  with_server(() => {
    Pair { class, bo, bos_case, .. } = pair_with_two_passages()
    _ = class.notify(bos_case, [0])
    expect class.admin.delete("{class.course}/people/bo.diaz").status() == 204
    expect bo.get("/courses").int_at("items.size") == 1
    expect bo.post("{bos_case}/open", "").status() == 200
      and deny(bo, bos_case, [0]).status() == 200
    expect class.hand_in(bo, "More").status() == 403
  })
}

// ## The panel and the appeal

test "a panel rules on each student separately, and another hears the appeal" with scenarios {
  with_server(() => {
    Pair { class, ann, bo, anns_case, bos_case } = pair_with_two_passages()
    panel = List.filled_by(6, n => class.add("pat{n}", "panelist"))
    class.bring_to_hearing(ann, anns_case, [0, 1])
    class.bring_to_hearing(bo, bos_case, [0, 1])
    for panelist in panel[..3] { expect vote(panelist, anns_case, [], [0, 1]).status() == 200 }
    expect ann.get(anns_case).text_at("stage") == "final"
    expect ann.get(anns_case).text_at("ruling.findings.1.outcome") == "cleared"

    expect vote(panel[0], bos_case, [0, 1], [], "An early view.").json_at("voting.has_voted")
      == "true"
    for other in [panel[1], bo, class.screener] {
      expect not other.get(bos_case).contains("early view")
    }

    _ = vote(panel[1], bos_case, [0], [1])
    _ = vote(panel[2], bos_case, [1], [0])
    kill()
    start([])
    expect bo.get(bos_case).int_at("ruling.copied_words") == 15
    expect class.instructor.get(bos_case).status() == 404

    expect appeal_against(bo, bos_case, [1]).text_at("stage") == "appeal"
    expect vote(panel[0], bos_case, [1], []).text_at("error") == "already_voted"
    expect panel[3].get(bos_case).json_at("voting") == `{"passages":[1],"has_voted":false}`
    for panelist in panel[3..] { expect vote(panelist, bos_case, [], [1]).status() == 200 }
    ended = bo.get(bos_case)
    expect ended.text_at("stage") == "final" and ended.int_at("ruling.copied_words") == 7
    expect ended.text_at("ruling.findings.1.outcome") == "overturned"

    // The instructor hears only of findings that stand at the end.
    told = class.instructor.get("{class.course}/cases")
    expect told.int_at("items.size") == 1 and told.text_at("items.0.student") == "bo.diaz"
  })
}

test "a silent student is judged only after opening the notice, on what it showed" with scenarios {
  with_server(() => {
    policy = `{"shortest_match":5,"reply_days":2,"appeal_days":1,"panel_size":1}`
    Pair { class, bo, bos_case, .. } = pair_with_two_passages(policy)
    pat = class.add("pat", "panelist")
    _ = class.notify(bos_case, [1])
    wait(day * 3)
    expect vote(pat, bos_case, [1], []).status() == 404
    _ = bo.post("{bos_case}/open", "")
    wait(day * 2 - 1h)
    expect vote(pat, bos_case, [1], []).status() == 404
    wait(1h)
    expect pat.get(bos_case).int_at("passages.size") == 1
    expect vote(pat, bos_case, [0, 1], []).text_at("error") == "wrong_passages"
    expect vote(pat, bos_case, [1], []).text_at("stage") == "ruled"
    wait(day)
    expect appeal_against(bo, bos_case, [1]).text_at("error") == "wrong_stage"
    expect class.instructor.get(bos_case).int_at("ruling.copied_words") == 8
  })
}

test "when five panelists vote at once, exactly three make the panel" with scenarios {
  with_server(() => {
    Pair { class, bo, bos_case, .. } = pair_with_two_passages()
    panel = List.filled_by(5, n => class.add("pat{n}", "panelist"))
    class.bring_to_hearing(bo, bos_case, [0])
    statuses =
      simulate(only: [], () => tasks.map_index(5, n => vote(panel[n], bos_case, [0], []).status()))
    expect statuses.sorted() == [200, 200, 200, 409, 409]
    expect bo.get(bos_case).int_at("ruling.findings.0.reasons.size") == 3
  })
}

test "an admission is no finding, and a panel may still clear the student" with scenarios {
  with_server(() => {
    Pair { class, ann, anns_case, .. } = scanned_class(copies(on_pigment)).pair()
    _ = class.notify(anns_case, [0])
    _ = ann.post("{anns_case}/open", "")
    admitted = ann.post("{anns_case}/reply", `{"answers":[{"passage":0,"stance":"admit"}]}`)
    expect admitted.text_at("stage") == "hearing" and not admitted.contains("ruling")

    expect vote(class.add("pat", "panelist"), anns_case, [], [0]).status() == 200
    expect ruling_line(ann.get(anns_case)) == "final cleared 0"
    expect class.instructor.get(anns_case).status() == 404
  })
}

test "a ballot stands after its panelist leaves the course" with scenarios {
  with_server(() => {
    Pair { class, ann, anns_case, .. } =
      scanned_class(copies(on_pigment), `{"panel_size":3}`).pair()
    panel = List.filled_by(3, n => class.add("pat{n}", "panelist"))
    class.bring_to_hearing(ann, anns_case, [0])
    expect vote(panel[0], anns_case, [0], [], "One.").status() == 200
    expect class.admin.delete("{class.course}/people/pat0").status() == 204
    expect vote(panel[1], anns_case, [], [0], "Two.").status() == 200
    expect vote(panel[2], anns_case, [0], [], "Three.").status() == 200

    ruled = ann.get(anns_case)
    expect ruling_line(ruled) == "ruled upheld 12"
    expect ruled.json_at("ruling.findings.0.reasons") == `["One.","Three."]`
    expect panel[0].get(anns_case).status() == 404
  })
}

test "an appeal waits for a panelist who didn't rule on the case" with scenarios {
  with_server(() => {
    Pair { class, ann, anns_case, .. } = scanned_class(copies(on_pigment)).pair()
    expect class.uphold(ann, anns_case) == 12
    expect appeal_against(ann, anns_case, [0]).status() == 200
    expect refusal_in(vote(log_in("pat"), anns_case, [], [0])) == "409 already_voted"
    expect ruling_line(ann.get(anns_case)) == "appeal upheld 12"

    expect vote(class.add("pia", "panelist"), anns_case, [], [0]).status() == 200
    expect ruling_line(ann.get(anns_case)) == "final overturned 0"
  })
}
