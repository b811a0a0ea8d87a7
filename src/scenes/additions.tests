// Adding passages to a notice.
import tasks
import server/scenarios { anonymous, kill, start }
import ../main { with_server }
import ./helpers {
  Pair, add_to, appeal_against, deny, leaves_question, on_pigment, pair_with_three_passages,
  passages_in, refusal_in, vote,
}

test "an added passage is answered, ruled on and appealed like any other" with scenarios {
  with_server(() => {
    Pair { class, ann, anns_case, .. } = pair_with_three_passages()
    _ = class.notify(anns_case, [2], "Explain.")
    added = add_to(class.screener, anns_case, [0])
    expect added.status() == 200 and added.text_at("stage") == "notified"
    expect added.json_at("notice.passages") == "[0,2]"
    expect added.text_at("notice.message") == "Explain."

    expect passages_in(ann.post("{anns_case}/open", "")) == [0, 2]
    expect refusal_in(deny(ann, anns_case, [2])) == "400 wrong_passages"
    expect deny(ann, anns_case, [0, 2]).status() == 200
    (pat, pia) = (class.add("pat", "panelist"), class.add("pia", "panelist"))
    expect vote(pat, anns_case, [0, 2], []).int_at("ruling.copied_words") == 22
    expect appeal_against(ann, anns_case, [0]).status() == 200
    expect vote(pia, anns_case, [], [0]).int_at("ruling.copied_words") == 10
  })
}

test "any screener adds to a notice, more than once, and a restart keeps it" with scenarios {
  with_server(() => {
    Pair { class, anns_case, bos_case, .. } = pair_with_three_passages()
    _ = class.notify(anns_case, [1])
    expect add_to(class.add("sue", "screener"), anns_case, [2]).status() == 200
    expect add_to(class.screener, anns_case, [0]).status() == 200
    kill()
    start([])
    expect class.screener.get(anns_case).json_at("notice.passages") == "[0,1,2]"
    expect refusal_in(class.notify(anns_case, [0])) == "409 wrong_stage"
    expect class.screener.get(bos_case).text_at("stage") == "screening"
  })
}

test "adding the wrong passages, or as the wrong person, changes nothing" with scenarios {
  with_server(() => {
    Pair { class, ann, bo, anns_case, .. } = pair_with_three_passages()
    sent = class.notify(anns_case, [0])
    wrong: List<List<Int>> = [[], [0, 1], [1, 1], [1, 3], [-1]]
    for ids in wrong {
      expect refusal_in(add_to(class.screener, anns_case, ids)) == "400 wrong_passages"
    }

    for other in [ann, bo, class.instructor, class.add("pat", "panelist")] {
      expect add_to(other, anns_case, [1]).status() == 403
    }

    sue = class.add("sue", "screener")
    expect class.admin.delete("{class.course}/people/sue").status() == 204
    for outsider in [sue, class.admin] { expect add_to(outsider, anns_case, [1]).status() == 404 }
    expect add_to(anonymous(), anns_case, [1]).status() == 401
    expect class.screener.get(anns_case).body == sent.body
  })
}

test "only a passage that stands is added, and it keeps the case alive" with scenarios {
  with_server(() => {
    Pair { class, ann, anns_case, .. } = pair_with_three_passages()
    _ = class.notify(anns_case, [0])
    expect class.supply(leaves_question).status() == 204
    expect refusal_in(add_to(class.screener, anns_case, [1])) == "400 wrong_passages"
    expect add_to(class.screener, anns_case, [2]).status() == 200
    expect class.supply(on_pigment).status() == 204
    expect ann.get(anns_case).text_at("stage") == "notified"
    _ = ann.post("{anns_case}/open", "")
    expect deny(ann, anns_case, [2]).status() == 200

    expect class.set_teams([["ann", "bo"]]).status() == 204
    expect ann.get(anns_case).text_at("stage") == "void"
  })
}

test "an addition doesn't bring back a void case" with scenarios {
  with_server(() => {
    Pair { class, anns_case, .. } = pair_with_three_passages()
    _ = class.notify(anns_case, [0])
    expect class.supply(on_pigment).status() == 204
    expect refusal_in(add_to(class.screener, anns_case, [2])) == "409 wrong_stage"
    expect class.screener.get(anns_case).text_at("stage") == "void"
  })
}

test "nothing is added before a notice, or after a dismissal" with scenarios {
  with_server(() => {
    Pair { class, anns_case, .. } = pair_with_three_passages()
    expect refusal_in(add_to(class.screener, anns_case, [0])) == "409 wrong_stage"
    expect refusal_in(add_to(class.screener, anns_case, [])) == "409 wrong_stage"
    _ = class.notify(anns_case, [0])
    _ = class.dismiss(anns_case, "She was first.")
    expect refusal_in(add_to(class.screener, anns_case, [1])) == "409 wrong_stage"
  })
}

test "nothing is added after the first ballot" with scenarios {
  with_server(() => {
    Pair { class, ann, anns_case, .. } = pair_with_three_passages(`{"panel_size":3}`)
    class.bring_to_hearing(ann, anns_case, [0])
    expect vote(class.add("pat", "panelist"), anns_case, [0], []).status() == 200
    expect refusal_in(add_to(class.screener, anns_case, [1])) == "409 wrong_stage"
    expect vote(class.add("pia", "panelist"), anns_case, [0], []).status() == 200
  })
}

test "a student who has replied is shown an added passage, and answers just that" with scenarios {
  with_server(() => {
    Pair { class, ann, anns_case, .. } = pair_with_three_passages()
    pat = class.add("pat", "panelist")
    class.bring_to_hearing(ann, anns_case, [2])
    first_reply = ann.get(anns_case).json_at("reply")
    expect add_to(class.screener, anns_case, [0]).text_at("stage") == "notified"
    kill()
    start([])
    unopened = ann.get(anns_case)
    expect passages_in(unopened) == [2] and unopened.json_at("reply") == first_reply
    expect not unopened.contains("reply_due") and not unopened.contains("pigment")
    expect vote(pat, anns_case, [0, 2], []).status() == 404

    opened = ann.post("{anns_case}/open", "")
    expect opened.text_at("stage") == "awaiting_reply" and passages_in(opened) == [0, 2]
    expect vote(pat, anns_case, [0, 2], []).status() == 404
    expect refusal_in(deny(ann, anns_case, [0, 2])) == "400 wrong_passages"
    expect deny(ann, anns_case, [0]).text_at("stage") == "hearing"
    expect refusal_in(deny(ann, anns_case, [0])) == "409 wrong_stage"

    ruled = vote(pat, anns_case, [0, 2], [])
    expect ruled.int_at("ruling.copied_words") == 22
    expect [0, 1].map(at => ruled.int_at("reply.answers.{at}.passage")) == [2, 0]
  })
}

test "of an addition and a first ballot that arrive together, just one is taken" with scenarios {
  with_server(() => {
    Pair { class, ann, anns_case, .. } = pair_with_three_passages(`{"panel_size":3}`)
    pat = class.add("pat", "panelist")
    class.bring_to_hearing(ann, anns_case, [0])
    (added, voted) = simulate(only: [], () => {
      tasks.all(() => add_to(class.screener, anns_case, [1]), () => vote(pat, anns_case, [0], []))
    })

    passages = ann.get(anns_case).json_at("notice.passages")
    expect (added.status(), voted.status(), passages) is (200, 404, "[0,1]") | (409, 200, "[0]")
  })
}

test "an addition that arrives with the opening counts as opened only if it was shown"
    with scenarios {
  with_server(() => {
    Pair { class, ann, anns_case, .. } = pair_with_three_passages()
    _ = class.notify(anns_case, [0])
    (added, opened) = simulate(only: [], () => {
      tasks.all(
        () => add_to(class.screener, anns_case, [1]),
        () => ann.post("{anns_case}/open", ""),
      )
    })

    expect added.status() == 200
    expect ann.get(anns_case).text_at("stage")
      == if passages_in(opened) == [0, 1] { "awaiting_reply" } else { "notified" }
  })
}

test "of additions that arrive together, none is lost or made twice" with scenarios {
  with_server(() => {
    Pair { class, anns_case, .. } = pair_with_three_passages()
    sue = class.add("sue", "screener")
    _ = class.notify(anns_case, [1])
    (first, same, other) = simulate(
      only: [],
      () => tasks.all(
        () => add_to(class.screener, anns_case, [2]),
        () => add_to(sue, anns_case, [2]),
        () => add_to(sue, anns_case, [0]),
      ),
    )

    expect [first.status(), same.status()].sorted() == [200, 400] and other.status() == 200
    expect sue.get(anns_case).json_at("notice.passages") == "[0,1,2]"
  })
}
