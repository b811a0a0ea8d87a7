// A plain version of one case's way from screening to the end of an appeal. It's written from
// README.md's table of stages, and shares no code with the server.
import random

pub const reply_days = 2
pub const appeal_days = 1

// The case has two passages, of this many words.
const passage_words = [7, 8]

pub type Step =
  | notify(List<Int>)
  | add(List<Int>)
  | dismiss
  | open
  | reply(List<Int>)
  | vote(panelist: Int, copied: List<Int>, not_copied: List<Int>)
  | appeal(List<Int>)
  | supply(passage: Int)  // The instructor uploads all of it.
  | wait_a_day
  | crash

data PlainBallot { panelist: Int, copied: List<Int>, day: Int }

// An empty `notice` or `appealed` means that there hasn't been one.
pub data PlainHearing {
  panel_size: Int,
  today: Int = 0,
  standing: List<Int> = [0, 1],
  notice: List<Int> = [],
  opened_on: Int? = none,
  shown: List<Int> = [],
  answered: List<Int> = [],
  is_dismissed: Bool = false,
  appealed: List<Int> = [],
  ballots: List<PlainBallot> = [],  // the first panel's, and then the appeal's
  instructor_sees: Bool = false,
}

fn PlainHearing.still_standing(self, ids: [Int]) -> List<Int> {
  ids.filter(id => @standing.has(id))
}

fn PlainHearing.unanswered(self) -> List<Int> {
  @still_standing(@notice).filter(id => not @answered.has(id))
}

// What the first panel or the second decided, once it's full.
fn PlainHearing.says_copied(self, panel: Int, id: Int) -> Bool? {
  if @ballots.size < (panel + 1) * @panel_size { return none }
  ballots = @ballots[panel * @panel_size..(panel + 1) * @panel_size]
  2 * ballots.count(ballot => ballot.copied.has(id)) > @panel_size
}

fn PlainHearing.outcome(self, id: Int) -> Text {
  if not @standing.has(id) { return "set_aside" }
  if @says_copied(0, id) != true { return "cleared" }
  if @appealed.has(id) and @says_copied(1, id) == false { "overturned" } else { "upheld" }
}

pub fn PlainHearing.outcomes(self) -> List<Text> {
  if @ballots.size < @panel_size { [] } else { @notice.map(id => @outcome(id)) }
}

fn PlainHearing.upheld(self) -> List<Int> { @notice.filter(id => @outcome(id) == "upheld") }

pub fn PlainHearing.copied_words(self) -> Int { @upheld().sum(id => passage_words[id]) }

pub fn PlainHearing.stage(self) -> Text {
  if @is_dismissed { return "dismissed" }
  if @notice.is_empty() {
    return if @standing.is_empty() { "void" } else { "screening" }
  }

  if @still_standing(@notice).is_empty() { return "void" }
  opened_on = @opened_on else return "notified"
  if not @unanswered().is_empty() and @today < opened_on + reply_days { return "awaiting_reply" }
  if @ballots.size < @panel_size { return "hearing" }
  if @appealed.is_empty() {
    is_in_time = @today < @ballots[@panel_size - 1].day + appeal_days
    return if is_in_time and not @upheld().is_empty() { "ruled" } else { "final" }
  }

  is_settled = @ballots.size == 2 * @panel_size or @still_standing(@appealed).is_empty()
  if is_settled { "final" } else { "appeal" }
}

pub fn PlainHearing.student_sees(self) -> Bool { not @notice.is_empty() }

pub fn PlainHearing.panelists_see(self) -> Bool {
  @stage() is "hearing" | "ruled" | "appeal" | "final"
}

fn PlainHearing.put_to_vote(self) -> List<Int> {
  @still_standing(if @stage() == "appeal" { @appealed } else { @notice })
}

fn is_some_of(ids: [Int], allowed: [Int]) -> Bool {
  not ids.is_empty() and ids.all(id => allowed.has(id))
}

pub fn PlainHearing.allows(self, step: Step) -> Bool {
  stage = @stage()
  match step {
    :notify(ids) => stage == "screening" and is_some_of(ids, @standing)
    :add(ids) => stage is "notified" | "awaiting_reply" | "hearing"
      and @ballots.is_empty()
      and is_some_of(ids, @standing)
      and ids.all(id => not @notice.has(id))
    :dismiss => @ballots.is_empty() and stage is not "dismissed" | "void"
    :open => @student_sees()
    :reply(ids) => stage is "awaiting_reply" | "hearing"
      and @ballots.is_empty()
      and not ids.is_empty()
      and ids == @unanswered()
    :vote(panelist, copied, not_copied) => stage is "hearing" | "appeal"
      and @ballots.all(ballot => ballot.panelist != panelist)
      and (copied + not_copied).sorted() == @put_to_vote()
    :appeal(ids) => stage == "ruled" and is_some_of(ids, @upheld())
    :supply(_) | :wait_a_day | :crash => true
  }
}

pub fn PlainHearing.apply(edit self, step: Step) {
  match step {
    :notify(ids) => @notice = ids
    :add(ids) => {
      @notice = (@notice + ids).sorted()
      @opened_on = none
    }
    :dismiss => @is_dismissed = true
    :open => {
      @opened_on = @opened_on else @today
      @shown = @notice
    }
    :reply(ids) => @answered += ids
    :vote(panelist, copied, _) => @ballots.push(PlainBallot { panelist, copied, day: @today })
    :appeal(ids) => @appealed = ids
    :supply(passage) => @standing.retain(id => id != passage)
    :wait_a_day => @today += 1
    :crash => {}
  }

  if @stage() == "final" and @copied_words() > 0 { @instructor_sees = true }
}

// Any step may come at any time. Those that end a case early are rare, and the passages are usually
// the right ones, so that many cases reach the end of an appeal.
pub fn PlainHearing.random_step(self, edit rng: random.Rng) -> Step {
  choices: List<List<Int>> = [[], [0], [1], [0, 1], [0, 1]]
  drawn = choices[rng.below(choices.size)]
  ids = if rng.below(3) == 0 { drawn } else { @put_to_vote() }
  is_copied = [rng.below(3) > 0, rng.below(3) > 0]
  match rng.below(116) {
    0..=11 => :notify(drawn)
    12..=21 => :open
    22..=29 => :reply(if rng.below(2) == 0 { ids } else { @unanswered() })
    30..=67 => :vote(
      rng.below(2 * @panel_size + 1),
      ids.filter(id => is_copied[id]),
      ids.filter(id => not is_copied[id]),
    )
    68..=85 => :appeal(drawn)
    86..=94 => :wait_a_day
    95 | 96 => :supply(rng.below(2))
    97 | 98 => :crash
    99 => :dismiss
    else => :add(drawn)
  }
}
