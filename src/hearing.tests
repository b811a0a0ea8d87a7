import ./evidence { Passage }

fn day(number: Int) -> Moment { Moment.epoch() + 24h * number }

// Ann's case has three passages, which are words 0 to 9, 10 to 19 and 20 to 29.
fn new_case() -> Case {
  passages = List.filled_by(3, id => Passage {
    start: id * 10,
    end: id * 10 + 10,
    sources: [1],
    found_in: 2,
  })

  Case(
    "ann",
    Policy {},
    Evidence { shortest_match: 8, is_supplied: List.filled(30, false), passages },
  )
}

fn supplied_words(start: Int, end: Int) -> List<Bool> {
  List.filled_by(30, at => start <= at < end)
}

fn notice_of(passages: [Int], at: Moment = Moment.epoch()) -> Notice {
  Notice { passages: copy passages, message: "Please explain.", screener: "sam", sent_at: at }
}

fn denial_of(passages: [Int], at: Moment) -> Reply {
  Reply { answers: passages.map(passage => Answer { passage, stance: :deny }), sent_at: at }
}

fn dismissal_at(at: Moment) -> Dismissal {
  Dismissal { reason: "A stock phrase.", screener: "sam", at }
}

// Ann opened a notice of passages 0 and 2 on day 1.
fn opened_case() -> Case {
  var case = new_case()
  case.notify(notice_of([0, 2]))
  case.open(day(1))
  case
}

test "a screener sends one notice, of passages that stand" {
  var case = new_case()
  case.discount(supplied_words(10, 13))
  wrong: List<List<Int>> = [[], [0, 0], [3], [-1], [0, 1]]
  for ids in wrong { expect case.notify(notice_of(ids)) fails :wrong_passages }
  case.notify(notice_of([2]))
  expect case.notify(notice_of([0, 2])) fails :wrong_stage(:notified)
  expect case.at_issue() == [2]
}

test "the time to reply starts when the notice is first opened" {
  var case = new_case()
  expect case.open(day(0)) fails :wrong_stage(:screening)
  case.notify(notice_of([0]))
  expect case.stage(day(9_000)) == :notified
  expect case.answer(denial_of([0], day(1))) fails :wrong_stage(:notified)
  case.open(day(100))
  case.open(day(105))
  expect case.stage(day(114) - 1ms) == :awaiting_reply and case.stage(day(114)) == :hearing
}

test "a student replies once, to exactly the passages at issue" {
  var case = opened_case()
  wrong: List<List<Int>> = [[], [0], [0, 1, 2], [0, 2, 2]]
  for ids in wrong {
    expect case.answer(denial_of(ids, day(2))) fails :wrong_passages
  }

  case.answer(denial_of([2, 0], day(2)))
  expect case.answer(denial_of([0, 2], day(2))) fails :wrong_stage(:hearing)
}

test "a dismissed case goes no further" {
  var case = opened_case()
  case.dismiss(dismissal_at(day(2)))
  expect case.answer(denial_of([0, 2], day(2))) fails :wrong_stage(:dismissed)
  expect case.dismiss(dismissal_at(day(3))) fails :wrong_stage(:dismissed)
}

test "a case is void once later material accounts for all that's at issue" {
  var case = opened_case()
  case.discount(supplied_words(0, 3))
  expect case.at_issue() == [2] and case.stage(day(2)) == :awaiting_reply
  case.discount(supplied_words(27, 30))
  expect case.stage(day(2)) == :void

  var unscreened = new_case()
  unscreened.discount(supplied_words(0, 30))
  expect unscreened.stage(day(2)) == :void
}
