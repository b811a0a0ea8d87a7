import ./evidence { Passage }

fn day(number: Int) -> Moment { Moment.epoch() + 24h * number }

// Ann's case has three passages, which are words 0 to 9, 10 to 19 and 20 to 29.
fn new_case() -> Case {
  passages = List.filled_by(3, id => Passage {
    start: id * 10,
    end: id * 10 + 10,
    sources: [1],
    found_in: 2,
  })

  Case(
    "ann",
    Policy {},
    Evidence { shortest_match: 8, is_supplied: List.filled(30, false), passages },
  )
}

// Later material accounts for the words `start..end`, and the rest still match.
fn Case.supply(edit self, start: Int, end: Int) {
  @discount(@evidence.discounted(List.filled_by(30, at => start <= at < end), @evidence.passages))
}

fn notice_of(passages: [Int], at: Moment = Moment.epoch()) -> Notice {
  Notice { passages: copy passages, message: "Please explain.", screener: "sam", sent_at: at }
}

fn denial_of(passages: [Int], at: Moment) -> Reply {
  Reply {
    answers: Frozen.of(passages.map(passage => Answer { passage, stance: :deny })),
    sent_at: at,
  }
}

fn dismissal_at(at: Moment) -> Dismissal {
  Dismissal { reason: "A stock phrase.", screener: "sam", at }
}

// Ann opened a notice of passages 0 and 2 on day 1.
fn opened_case() -> Case {
  var case = new_case()
  case.notify(notice_of([0, 2]))
  case.open(day(1))
  case
}

test "a screener sends one notice, of passages that stand" {
  var case = new_case()
  case.supply(10, 13)
  wrong: List<List<Int>> = [[], [0, 0], [3], [-1], [0, 1]]
  for ids in wrong { expect case.notify(notice_of(ids)) fails :wrong_passages }
  case.notify(notice_of([2]))
  expect case.notify(notice_of([0, 2])) fails :wrong_stage(:notified)
  expect case.at_issue() == [2]
}

test "the time to reply starts when the notice is first opened" {
  var case = new_case()
  expect case.open(day(0)) fails :wrong_stage(:screening)
  case.notify(notice_of([0]))
  expect case.stage(day(9_000)) == :notified
  expect case.answer(denial_of([0], day(1))) fails :wrong_stage(:notified)
  case.open(day(100))
  case.open(day(105))
  expect case.stage(day(114) - 1ms) == :awaiting_reply and case.stage(day(114)) == :hearing
}

test "a student replies once, to exactly the passages at issue" {
  var case = opened_case()
  wrong: List<List<Int>> = [[], [0], [0, 1, 2], [0, 2, 2]]
  for ids in wrong {
    expect case.answer(denial_of(ids, day(2))) fails :wrong_passages
  }

  case.answer(denial_of([2, 0], day(2)))
  expect case.answer(denial_of([0, 2], day(2))) fails :wrong_stage(:hearing)
}

test "a dismissed case goes no further" {
  var case = opened_case()
  case.dismiss(dismissal_at(day(2)))
  expect case.answer(denial_of([0, 2], day(2))) fails :wrong_stage(:dismissed)
  expect case.dismiss(dismissal_at(day(3))) fails :wrong_stage(:dismissed)
}

test "a case is void once later material accounts for all that's at issue" {
  var case = opened_case()
  case.supply(0, 3)
  expect case.at_issue() == [2] and case.stage(day(2)) == :awaiting_reply
  case.supply(27, 30)
  expect case.stage(day(2)) == :void

  var unscreened = new_case()
  unscreened.supply(0, 30)
  expect unscreened.stage(day(2)) == :void
}

// A ballot whose reason for each vote is the panelist's name.
fn ballot(panelist: Statement, copied: [Int], not_copied: [Int], at: Moment) -> Ballot {
  votes = copied.map(passage => Vote { passage, verdict: :copied, reason: panelist })
    + not_copied.map(passage => Vote { passage, verdict: :not_copied, reason: panelist })
  Ballot { panelist, votes: Frozen.of(votes), cast_at: at }
}

fn appeal_of(passages: [Int], at: Moment) -> Appeal {
  Appeal { passages: copy passages, grounds: "I wrote it.", sent_at: at }
}

// On day 20, a panel upheld passage 0 and cleared passage 2, each by two votes to one.
fn ruled_case() -> Case {
  var case = opened_case()
  case.vote(ballot("pat", [0, 2], [], day(15)))
  case.vote(ballot("pia", [], [0, 2], day(16)))
  expect case.findings().is_empty() and case.upheld().is_empty()
  case.vote(ballot("pol", [0], [2], day(20)))
  case
}

test "a panel waits for the reply or its deadline, and votes on exactly what was shown" {
  var case = opened_case()
  expect case.vote(ballot("pat", [0, 2], [], day(15) - 1ms)) fails :wrong_stage(:awaiting_reply)
  case.answer(denial_of([0, 2], day(2)))
  expect case.vote(ballot("pat", [0, 1, 2], [], day(2))) fails :wrong_passages
  expect case.vote(ballot("pat", [0], [], day(2))) fails :wrong_passages
  expect case.vote(ballot("pat", [0, 2], [0], day(2))) fails :wrong_passages
  case.vote(ballot("pat", [0], [2], day(2)))
  expect case.vote(ballot("pat", [0], [2], day(2))) fails :already_voted
}

test "a late reply or a dismissal is taken until the first ballot, even if the clock goes back" {
  var late = opened_case(), silent = opened_case()
  late.answer(denial_of([0, 2], day(40)))
  silent.vote(ballot("pat", [0, 2], [], day(15)))
  at = day(each(2, 16))
  expect silent.answer(denial_of([0, 2], at)) fails :wrong_stage(:hearing)
  expect silent.dismiss(dismissal_at(at)) fails :wrong_stage(:hearing)
}

test "a majority decides each passage" {
  var case = ruled_case()
  expect case.findings() == [
    Finding { passage: 0, outcome: :upheld, reasons: ["pat", "pol"], appeal_reasons: [] },
    Finding { passage: 2, outcome: :cleared, reasons: ["pia", "pol"], appeal_reasons: [] },
  ]
  expect case.copied_words() == 10
  expect case.vote(ballot("pru", [0, 2], [], day(21))) fails :wrong_stage(:ruled)
}

test "a student who is cleared has nothing to appeal" {
  var case = opened_case()
  for name in ["pat", "pia", "pol"] { case.vote(ballot(name, [], [0, 2], day(15))) }
  expect case.stage(day(15)) == :final and case.copied_words() == 0
}

test "only upheld findings can be appealed, once and in time" {
  var case = ruled_case()
  expect case.lodge(appeal_of([0], day(34))) fails :wrong_stage(:final)
  expect case.lodge(appeal_of([0, 2], day(21))) fails :wrong_passages
  case.lodge(appeal_of([0], day(34) - 1ms))
  expect case.lodge(appeal_of([0], day(21))) fails :wrong_stage(:appeal)
  expect case.stage(day(9_000)) == :appeal
}

test "a new panel's majority settles the appeal" {
  var case = ruled_case()
  case.lodge(appeal_of([0], day(21)))
  expect case.vote(ballot("pia", [], [0], day(22))) fails :already_voted
  expect case.vote(ballot("ada", [0, 2], [], day(22))) fails :wrong_passages
  case.vote(ballot("ada", [], [0], day(22)))
  case.vote(ballot("abe", [0], [], day(22)))
  expect case.upheld() == [0] and case.findings()[0].appeal_reasons.is_empty()
  if each(true, false) {
    case.vote(ballot("avi", [], [0], day(22)))
    expect case.findings()[0].outcome == :overturned and case.copied_words() == 0
    expect case.findings()[0].appeal_reasons == ["ada", "avi"]
  } else {
    case.vote(ballot("avi", [0], [], day(22)))
    expect case.findings()[0].outcome == :upheld and case.copied_words() == 10
  }

  expect case.stage(day(22)) == :final
}

test "later material reduces a finding, and then sets it aside" {
  var case = ruled_case()
  case.lodge(appeal_of([0], day(21)))
  case.supply(0, 2)
  expect case.copied_words() == 8 and case.stage(day(22)) == :appeal
  case.supply(2, 3)
  expect case.findings()[0].outcome == :set_aside and case.copied_words() == 0
  expect case.stage(day(22)) == :final
}

test "nobody votes on an added passage until the student has opened it and had all their time" {
  var case = opened_case()
  if each(false, true) { case.answer(denial_of([0, 2], day(1))) }
  case.add_passages([1], each(day(1), day(15) - 1ms, day(15), day(90)))
  expect case.shown() == [0, 2] and case.reply_due() is none
  expect case.vote(ballot("pat", [0, 1, 2], [], day(9_000))) fails :wrong_stage(:notified)
  expect case.answer(denial_of([1], day(90))) fails :wrong_stage(:notified)

  case.open(day(100))
  expect case.shown() == [0, 1, 2]
  expect case.vote(ballot("pat", [0, 1, 2], [], day(114) - 1ms)) fails :wrong_stage(:awaiting_reply)
  case.vote(ballot("pat", [0, 1, 2], [], day(114)))
  expect case.answer(denial_of([1], day(114))) fails :wrong_stage(:hearing)
}

test "a hearing doesn't wait for an answer to an added passage that no longer stands" {
  var case = opened_case()
  case.answer(denial_of([0, 2], day(2)))
  case.add_passages([1], day(3))
  case.supply(10, 20)
  expect case.stage(day(4)) == :notified
  case.open(day(4))
  expect case.answer(denial_of([], day(4))) fails :wrong_stage(:hearing)
  for name in ["pat", "pia", "pol"] { case.vote(ballot(name, [0], [2], day(4))) }
  expect case.findings().map(finding => finding.outcome) == [:upheld, :set_aside, :cleared]
}
