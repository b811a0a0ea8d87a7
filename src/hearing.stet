// One student's case, from screening to the end of an appeal. A case only changes by the methods
// here, which add to its record and never rewrite it. They don't check roles, which access.stet
// does.
import json { Json }
import server/store
import ./evidence { Evidence }
import ./policy { Policy }

pub type Statement = Text where not it.is_blank() and it.size <= 4_000, "must have 1 to 4,000 bytes"

// The passages that a screener wants answered, by their ids in the evidence.
pub data Notice { passages: List<Int>, message: Statement, screener: Text, sent_at: Moment }

pub data Dismissal { reason: Statement, screener: Text, at: Moment }

pub type Stance = admit | deny | no_comment

pub data Answer is Json { passage: Int, stance: Stance, explanation: Statement? = none }
pub data Reply { answers: List<Answer>, sent_at: Moment }

pub type Case {
  pub readonly student: Text,
  pub readonly policy: Policy,
  pub readonly evidence: Evidence,
  pub readonly notice: Notice? = none,
  pub readonly opened_at: Moment? = none,  // when the student was first shown the notice
  pub readonly reply: Reply? = none,
  pub readonly dismissal: Dismissal? = none,
}

pub Case is store.Row
pub Case is Equal

pub fn Case.new(student: Str, policy: Policy, take evidence: Evidence) -> Case {
  Case { student, policy, evidence }
}

pub type Stage =
  | screening
  | notified  // The student hasn't opened the notice.
  | awaiting_reply
  | hearing
  | dismissed
  | void  // Material that was added later accounts for every passage at issue.

pub type Refusal = wrong_stage(Stage) | wrong_passages

// The stage is worked out from the record and the time, so nothing has to run at a deadline.
pub fn Case.stage(self, now: Moment) -> Stage {
  if @dismissal is not none { return :dismissed }
  if @notice is none {
    return if @evidence.standing().is_empty() { :void } else { :screening }
  }

  if @at_issue().is_empty() { return :void }
  due = @reply_due() else return :notified
  if @reply is none and now < due { return :awaiting_reply }
  :hearing
}

// The passages in the notice that are still matches.
pub fn Case.at_issue(self) -> List<Int> {
  notice = @notice else return []
  notice.passages.filter(id => @evidence.stands(id))
}

pub fn Case.reply_due(self) -> Moment? { (try @opened_at) + 24h * @policy.reply_days }

// Whether `ids` has one or more of `allowed`, and none twice.
fn is_choice_from(ids: [Int], allowed: [Int]) -> Bool {
  not ids.is_empty() and ids.all(id => allowed.has(id)) and Set.of(ids).size == ids.size
}

fn is_each_of(ids: [Int], wanted: [Int]) -> Bool {
  is_choice_from(ids, wanted) and wanted.all(id => ids.has(id))
}

// ## Screening

// A case has one notice, so nothing can be added after the student has seen it.
pub fn Case.notify(edit self, take notice: Notice) {
  stage = @stage(notice.sent_at)
  if stage != :screening { fail Refusal.wrong_stage(stage) }
  if not is_choice_from(notice.passages, @evidence.standing()) { fail Refusal.wrong_passages }
  @notice = notice
}

pub fn Case.dismiss(edit self, take dismissal: Dismissal) {
  stage = @stage(dismissal.at)
  if stage is not :screening | :notified | :awaiting_reply | :hearing {
    fail Refusal.wrong_stage(stage)
  }

  @dismissal = dismissal
}

// Takes account of material that was added after the scan, whatever stage the case has reached.
pub fn Case.discount(edit self, also_supplied: [Bool]) {
  require also_supplied.size == @evidence.is_supplied.size

  @evidence = @evidence.discounted(also_supplied)
}

// ## The student's reply

// Starts the time to reply. Opening the notice again changes nothing.
pub fn Case.open(edit self, now: Moment) {
  if @notice is none { fail Refusal.wrong_stage(@stage(now)) }
  if @opened_at is none { @opened_at = now }
}

// The reply has to cover every passage, since it ends the student's chance to answer.
pub fn Case.answer(edit self, take reply: Reply) {
  stage = @stage(reply.sent_at)
  if stage is not :awaiting_reply | :hearing or @reply is not none {
    fail Refusal.wrong_stage(stage)
  }

  answered = reply.answers.map(answer => answer.passage)
  if not is_each_of(answered, @at_issue()) { fail Refusal.wrong_passages }
  @reply = reply
}
