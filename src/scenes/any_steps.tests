// Compares a case's steps, in many orders, with the plain version in plain_hearing.tests.
import json
import random
import server/scenarios { TestClient, count_writes_containing, day, kill, start, wait }
import ../main { with_server }
import ../plain_hearing { PlainHearing, Step }
import ./helpers {
  Pair, add_to, appeal_against, deny, on_light, on_roots, pair_with_two_passages, passages_in,
  short_matches, vote,
}

// Takes a step of Bo's case, and returns whether the server accepted it.
fn Pair.accepts(self, step: Step, panel: [TestClient]) -> Bool {
  reply = match step {
    :notify(ids) => @class.notify(@bos_case, ids)
    :add(ids) => add_to(@class.screener, @bos_case, ids)
    :dismiss => @class.dismiss(@bos_case)
    :open => @bo.post("{@bos_case}/open", "")
    :reply(ids) => deny(@bo, @bos_case, ids)
    :vote(panelist, copied, not_copied) => vote(panel[panelist], @bos_case, copied, not_copied)
    :appeal(ids) => appeal_against(@bo, @bos_case, ids)
    :supply(passage) => @class.supply(if passage == 0 { on_light } else { on_roots })
    :wait_a_day => {
      wait(day)
      return true
    }
    :crash => {
      kill()
      start([])
      return true
    }
  }

  expect reply.status() is 200 | 204 | 400 | 404 | 409
  reply.status() < 300
}

fn Pair.expect_same_as(self, plain: PlainHearing, panelist: TestClient) {
  seen = @class.screener.get(@bos_case)
  expect seen.text_at("stage") == plain.stage()
  outcomes = plain.outcomes()
  expect seen.contains("ruling") == not outcomes.is_empty()
  if not outcomes.is_empty() {
    expect outcomes == List.filled_by(seen.int_at("ruling.findings.size"), at => {
      seen.text_at("ruling.findings.{at}.outcome")
    })

    expect seen.int_at("ruling.copied_words") == plain.copied_words()
  }

  if plain.student_sees() {
    own = @bo.get(@bos_case)
    expect own.json_at("notice.passages") == json.encode(plain.notice)
    expect passages_in(own) == plain.shown
    for at, id in plain.answered { expect own.int_at("reply.answers.{at}.passage") == id }
  }

  expect [@bo, panelist, @class.instructor, @ann].map(
    reader => reader.get(@bos_case).status() == 200
  ) == [plain.student_sees(), plain.panelists_see(), plain.instructor_sees, false]
  listed = @class.instructor.get("{@class.course}/cases?stage={plain.stage()}")
  expect listed.int_at("items.size") == if plain.instructor_sees { 1 } else { 0 }
}

test "whatever steps are tried, a case agrees with a plain version" (seed: u64) with scenarios {
  set_time_limit(5m)
  with_server(() => {
    var rng = random.new(seed)
    var plain = PlainHearing { panel_size: 1 + 2 * rng.below(2) }
    policy = json.object()
      .put("shortest_match", 5)
      .put("reply_days", plain_hearing.reply_days)
      .put("appeal_days", plain_hearing.appeal_days)
      .put("panel_size", plain.panel_size)
    pair = pair_with_two_passages(policy.finish())
    panel = List.filled_by(2 * plain.panel_size + 1, n => pair.class.add("pat{n}", "panelist"))
    id = pair.class.screener.get(pair.bos_case).text_at("id")
    for _ in 0..80 {
      step = plain.random_step(edit rng)
      (was, writes) = (plain, count_writes_containing(id))
      expect pair.accepts(step, panel) == plain.allows(step)
      if plain.allows(step) { plain.apply(step) }

      // Otherwise, repeating a request could fill the disk.
      if plain == was and step is not :crash | :wait_a_day | :supply(_) {
        expect count_writes_containing(id) == writes > 0
      }

      pair.expect_same_as(plain, panel[0])
    }
  })
}

test "wherever an addition comes among the steps, a case agrees with a plain version"
    with scenarios {
  with_server(() => {
    pair =
      pair_with_two_passages(`{"shortest_match":5,"reply_days":2,"appeal_days":1,"panel_size":1}`)
    panel = [pair.class.add("pat", "panelist")]
    var steps: List<Step> = [
      :notify([1]),
      :open,
      if each(false, true) { :reply([1]) } else { :wait_a_day },
      :wait_a_day,
      :vote(0, [1], []),
      :vote(0, [0, 1], []),
      :open,
      :wait_a_day,
      :vote(0, [0, 1], []),
      :reply([0]),
      :wait_a_day,
      :vote(0, [0, 1], []),
    ]
    steps.insert(each(0..6), :add([0]))
    var plain = PlainHearing { panel_size: 1 }
    for step in steps {
      expect pair.accepts(step, panel) == plain.allows(step)
      if plain.allows(step) { plain.apply(step) }
      pair.expect_same_as(plain, panel[0])
    }
  })
}

test "wherever late material comes among the steps, a case agrees with a plain version"
    with scenarios {
  set_time_limit(2m)
  with_server(() => {
    pair =
      pair_with_two_passages(`{"shortest_match":5,"reply_days":2,"appeal_days":1,"panel_size":1}`)
    panel = List.filled_by(2, n => pair.class.add("pat{n}", "panelist"))
    var plain = PlainHearing { panel_size: 1 }
    endings: List<List<Step>> = [
      [:vote(0, [0, 1], []), :wait_a_day, :crash],
      [:vote(0, [0], [1]), :wait_a_day, :open],
      [:vote(0, [], [0, 1]), :wait_a_day, :crash],
      [:vote(0, [0, 1], []), :appeal([0]), :vote(1, [0], [])],
      [:vote(0, [0, 1], []), :appeal([0, 1]), :vote(1, [], [0, 1])],
    ]
    var steps: List<Step> = [:notify([0, 1]), :open, :reply([0, 1])]
    steps += endings[each(0..5)]
    (at, are_together, passage) = (each(4..7), each(false, true), each(0, 1))
    steps.insert(at, :supply(passage))
    steps.insert(if are_together { at + 1 } else { steps.size }, :supply(1 - passage))
    steps.push(:wait_a_day)
    for step in steps {
      expect pair.accepts(step, panel) == plain.allows(step)
      if plain.allows(step) { plain.apply(step) }
      pair.expect_same_as(plain, panel[0])
    }
  })
}

test "a late team voids a case at any stage" with scenarios {
  with_server(() => {
    pair = pair_with_two_passages(short_matches)
    panel = List.filled_by(2, n => pair.class.add("pat{n}", "panelist"))
    steps: List<Step> = [
      :notify([0, 1]),
      :open,
      :reply([0, 1]),
      :vote(0, [0, 1], []),
      :appeal([0]),
      :vote(1, [0], []),
    ]
    var plain = PlainHearing { panel_size: 1 }
    for step in steps.first_items(each(0..7)) {
      expect pair.accepts(step, panel)
      plain.apply(step)
    }

    expect pair.class.set_teams([["ann.lee", "bo.diaz"]]).status() == 204
    plain.standing = []
    pair.expect_same_as(plain, panel[0])
  })
}
