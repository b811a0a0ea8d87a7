// One student's case, from screening to the end of an appeal. A case only changes by the methods
// here, which add to its record and lose nothing from it. They don't check roles, which access.stet
// does.
import json { Json }
import server/store
import ./evidence { Evidence }
import ./policy { Policy }

pub type Statement = Text where not it.is_blank() and it.size <= 4_000, "must have 1 to 4,000 bytes"

// The passages that a screener wants answered, by their ids in the evidence.
pub data Notice { passages: List<Int>, message: Statement, screener: Text, sent_at: Moment }

pub data Dismissal { reason: Statement, screener: Text, at: Moment }

pub type Stance = admit | deny | no_comment

pub data Answer is Json { passage: Int, stance: Stance, explanation: Statement? = none }

// A reply or a ballot may have 400 KB of text, so copies of a case share it.
pub data Reply is Json { answers: Frozen<List<Answer>>, sent_at: Moment }

// How far the student had got when a screener added to a notice that they had opened.
pub data Round { shown: List<Int>, opened_at: Moment, replied_at: Moment? }

pub type Verdict = copied | not_copied

pub data Vote is Json { passage: Int, verdict: Verdict, reason: Statement }
pub data Ballot { panelist: Text, votes: Frozen<List<Vote>>, cast_at: Moment }

pub data Appeal is Json { passages: List<Int>, grounds: Statement, sent_at: Moment }

pub type Case {
  pub readonly student: Text,
  pub readonly policy: Policy,
  pub readonly evidence: Evidence,
  pub readonly notice: Notice? = none,
  // when the student was first shown the notice as it now is
  pub readonly opened_at: Moment? = none,
  pub readonly reply: Reply? = none,  // all of the student's answers, with the time of the latest
  pub readonly ballots: List<Ballot> = [],
  pub readonly appeal: Appeal? = none,
  pub readonly appeal_ballots: List<Ballot> = [],
  pub readonly dismissal: Dismissal? = none,
  pub readonly earlier_rounds: List<Round> = [],
}
  // Nobody votes on a passage that the student wasn't shown.
  claim every ballot in @ballots {
    every vote in ballot.votes {
      @opened_at is not none and @notice is some(notice) and notice.passages.has(vote.passage)
    }
  }

  // Nobody votes until the student has answered every passage, or has had all of their time to.
  claim if @ballots.first() is some(first) {
    @opened_at is some(opened)
      and (answers_all(@reply, @notice, @evidence)
        or first.cast_at >= opened + 24h * @policy.reply_days)
  }

  // Each panelist votes once, so nobody hears an appeal against their own ruling.
  // allow(slow-guard): a panel has at most seven people
  claim every i in 0..@ballots.size {
    every j in 0..i { @ballots[i].panelist != @ballots[j].panelist }
  }
  // allow(slow-guard): as above
  claim every i in 0..@appeal_ballots.size {
    every j in 0..i { @appeal_ballots[i].panelist != @appeal_ballots[j].panelist }
  }
  // allow(slow-guard): as above
  claim every first in @ballots {
    every second in @appeal_ballots { first.panelist != second.panelist }
  }

  // A panel has no more than its size, and a case that it has begun on isn't dismissed.
  claim @ballots.size <= @policy.panel_size and @appeal_ballots.size <= @policy.panel_size
  claim @ballots.is_empty() or @dismissal is none

  // An appeal follows a ruling, within the time to appeal.
  claim if @appeal is some(appeal) { is_in_time_to_appeal(@ballots, @policy, appeal.sent_at) }

  // An appeal's panel votes only on what the student appealed.
  claim every ballot in @appeal_ballots {
    every vote in ballot.votes {
      @appeal is some(appeal) and appeal.passages.has(vote.passage)
    }
  }

  // Nothing moves the deadline to appeal, once a ruling has set it.
  claim every method {
    @policy == old @policy
      and if (old @ballots).size == @policy.panel_size { @ballots == old @ballots }
  }

  // Nothing moves the deadline to reply while the notice stays as it was opened.
  claim every method {
    if old @opened_at is not none and @notice == old @notice { @opened_at == old @opened_at }
  }

  // A notice that has changed never counts as opened, so nobody can vote on it unseen.
  claim every method {
    if old @notice is not none and @notice != old @notice { @opened_at is none }
  }

  // No answer is lost or changed.
  claim every method {
    if old @reply is some(was) {
      @reply is some(reply) and reply.answers.first_items(was.answers.size) == was.answers[..]
    }
  }

  // A case stays the same student's.
  claim every method { @student == old @student }

  // Nothing is taken out of a notice, and only its passages change.
  claim every method {
    if old @notice is some(was) {
      @notice is some(notice)
        and notice == Notice { ..was, passages: notice.passages }
        and every id in was.passages { notice.passages.has(id) }
    }
  }

  // No passage or reply is slipped in after the voting starts.
  claim every method {
    if not (old @ballots).is_empty() { @reply == old @reply }
  }
  claim every method {
    if not (old @ballots).is_empty() and old @notice is not none { @notice == old @notice }
  }

pub Case is store.Row
pub Case is Equal

pub fn Case.new(student: Str, policy: Policy, take evidence: Evidence) -> Case {
  Case { student, policy, evidence }
}

pub type Stage =
  | screening
  | notified  // The student hasn't opened the notice.
  | awaiting_reply
  | hearing
  | ruled  // There are findings against the student, and there's still time to appeal.
  | appeal
  | final
  | dismissed
  | void  // After a fair scan, no passage at issue stands.

pub Stage is Json

pub type Refusal = wrong_stage(Stage) | wrong_passages | already_voted

// The stage is worked out from the record and the time, so nothing has to run at a deadline.
pub fn Case.stage(self, now: Moment) -> Stage {
  // So a case isn't final, and shown to the instructor, while the student can still appeal.
  claim (result == :ruled) == (@may_appeal(now) and any id: Int { @holds_against(id) })

  if @dismissal is not none { return :dismissed }
  if @notice is none {
    return if @evidence.standing().is_empty() { :void } else { :screening }
  }

  at_issue = @at_issue()
  if at_issue.is_empty() { return :void }
  due = @reply_due() else return :notified
  if @ballots.is_empty() and now < due and not @unanswered(at_issue).is_empty() {
    return :awaiting_reply
  }

  appeal_due = @appeal_due() else return :hearing
  if @appeal is not none {
    return if @is_full(@appeal_ballots) or @contested().is_empty() { :final } else { :appeal }
  }

  if now < appeal_due and not @upheld().is_empty() { :ruled } else { :final }
}

// The passages that the student has been shown.
pub fn Case.shown(self) -> List<Int> {
  if @opened_at is not none and @notice is some(notice) {
    notice.passages
  } else {
    @earlier_rounds.last()?.shown else []
  }
}

// The passages in the notice that are still matches.
pub fn Case.at_issue(self) -> List<Int> {
  notice = @notice else return []
  notice.passages.filter(id => @evidence.stands(id))
}

pub fn Case.reply_due(self) -> Moment? {
  // Nobody votes without a full reply before the deadline that the student is told.
  claim if not answers_all(@reply, @notice, @evidence) and @ballots.first() is some(first) {
    result is some(due) and due <= first.cast_at
  }

  (try @opened_at) + 24h * @policy.reply_days
}

pub fn Case.ruled_at(self) -> Moment? {
  if @is_full(@ballots) { @ballots.last()?.cast_at } else { none }
}

pub fn Case.appeal_due(self) -> Moment? {
  // The deadline that the student is told is the one that's kept.
  claim every at: Moment {
    (result is some(due) and at < due) == is_in_time_to_appeal(@ballots, @policy, at)
  }

  (try @ruled_at()) + 24h * @policy.appeal_days
}

// Whether `ids` has one or more of `allowed`, and none twice.
fn is_choice_from(ids: [Int], allowed: [Int]) -> Bool {
  not ids.is_empty() and ids.all(id => allowed.has(id)) and Set.of(ids).size == ids.size
}

fn is_each_of(ids: [Int], wanted: [Int]) -> Bool {
  is_choice_from(ids, wanted) and wanted.all(id => ids.has(id))
}

// ## Screening

pub fn Case.notify(edit self, take notice: Notice) {
  stage = @stage(notice.sent_at)
  if stage != :screening { fail Refusal.wrong_stage(stage) }
  if not is_choice_from(notice.passages, @evidence.standing()) { fail Refusal.wrong_passages }
  @notice = notice
}

spec fn Case.is_in_notice(self, id: Int) -> Bool {
  @notice is some(notice) and notice.passages.has(id)
}

spec fn Case.takes_passages(self) -> Bool {
  not @at_issue().is_empty() and @dismissal is none and @ballots.is_empty()
}

// A student who has opened the notice has to open it again, which starts their time afresh.
// Otherwise a panel could rule on a passage that they were never shown, or had no chance to answer.
pub fn Case.add_passages(edit self, ids: [Int], now: Moment) {
  // Until the first ballot, a live case takes any passages that stand and were left out, once each.
  claim succeeds
    == ((old self).takes_passages()
      and not ids.is_empty()
      and Set.of(ids).size == ids.size
      and every id in ids {
        (old @evidence).stands(id) and not (old self).is_in_notice(id)
      })

  claim if fails { self == old self }
  claim if succeeds {
    every id: Int {
      @is_in_notice(id) == ((old self).is_in_notice(id) or ids.has(id))
    }
  }

  // The student keeps what they had been shown, and has been shown no more.
  claim @shown() == (old self).shown()

  stage = @stage(now)
  if stage is not :notified | :awaiting_reply | :hearing or not @ballots.is_empty() {
    fail Refusal.wrong_stage(stage)
  }

  notice = @notice else panic("a case at that stage has a notice")
  left_out = @evidence.standing().filter(id => not notice.passages.has(id))
  if not is_choice_from(ids, left_out) { fail Refusal.wrong_passages }
  if @opened_at is some(opened_at) {
    @earlier_rounds.push(Round { shown: notice.passages, opened_at, replied_at: @reply?.sent_at })
    @opened_at = none
  }

  @notice = Notice { ..notice, passages: (notice.passages + ids).sorted() }
}

// Once a panelist has voted, the case is the panel's to decide.
pub fn Case.dismiss(edit self, take dismissal: Dismissal) {
  stage = @stage(dismissal.at)
  if stage is not :screening | :notified | :awaiting_reply | :hearing or not @ballots.is_empty() {
    fail Refusal.wrong_stage(stage)
  }

  @dismissal = dismissal
}

// Takes account of late material or a late team, whatever stage the case has reached.
pub fn Case.discount(edit self, take left: Evidence) {
  require left.only_discounts(@evidence)

  claim @evidence == left

  // It never adds a finding, or a word to the findings.
  claim every id: Int {
    if @holds_against(id) { (old self).holds_against(id) }
  }

  claim @copied_words() <= (old self).copied_words()

  @evidence = left
}

// ## The student's reply

// Starts the time to reply. Opening the same passages again changes nothing.
pub fn Case.open(edit self, now: Moment) {
  if @notice is none { fail Refusal.wrong_stage(@stage(now)) }
  if @opened_at is none { @opened_at = now }
}

// Those of these passages that the student hasn't answered.
fn Case.unanswered(self, ids: [Int]) -> List<Int> {
  claim every id: Int {
    result.has(id) == (ids.has(id) and not is_answered(@reply, id))
  }

  reply = @reply else return copy ids
  answered = Set.of(reply.answers.map(answer => answer.passage))
  ids.filter(id => not answered.has(id))
}

spec fn is_answered(reply: Reply?, id: Int) -> Bool {
  reply is some(sent) and any answer in sent.answers { answer.passage == id }
}

spec fn answers_all(reply: Reply?, notice: Notice?, evidence: Evidence) -> Bool {
  reply is not none
    and notice is some(sent)
    and every id in sent.passages { is_answered(reply, id) or not evidence.stands(id) }
}

spec fn Case.may_reply(self) -> Bool {
  @dismissal is none and @ballots.is_empty() and @opened_at is not none
}

// A reply has to cover every passage that has no answer yet, since it ends the student's chance to
// give one. A late one is still taken, until a panelist has voted without it.
pub fn Case.answer(edit self, take reply: Reply) {
  claim if succeeds {
    every id in (old self).at_issue() { is_answered(@reply, id) }
  }

  // A student who has opened the notice can reply until a panelist has voted.
  spec ids = (old reply).answers.map(each => each.passage)
  claim succeeds
    == ((old self).may_reply()
      and not ids.is_empty()
      and Set.of(ids).size == ids.size
      and every id: Int {
        ids.has(id) == ((old self).at_issue().has(id) and not is_answered(old @reply, id))
      })

  claim if fails { self == old self }
  claim if succeeds and old @reply is none { @reply == reply }
  claim if succeeds and old @reply is some(was) {
    @reply is some(both)
      and both.answers[..] == was.answers[..] + reply.answers[..]
      and both.sent_at == reply.sent_at
  }

  stage = @stage(reply.sent_at)
  wanted = @unanswered(@at_issue())
  if stage is not :awaiting_reply | :hearing or wanted.is_empty() or not @ballots.is_empty() {
    fail Refusal.wrong_stage(stage)
  }

  answered = reply.answers.map(answer => answer.passage)
  if not is_each_of(answered, wanted) { fail Refusal.wrong_passages }
  @reply = if @reply is some(old_reply) {
    Reply { ..reply, answers: Frozen.of(old_reply.answers[..] + reply.answers[..]) }
  } else {
    reply
  }
}

// ## The panel

// Adds a ballot to the hearing or to the appeal, whichever is under way. The ballot that fills the
// panel makes its ruling.
pub fn Case.vote(edit self, take ballot: Ballot) {
  // A ballot that's accepted is counted.
  claim if succeeds {
    @ballots.last() == ballot or @appeal_ballots.last() == ballot
  }

  // An appeal's ballot never adds a finding.
  claim if (old @ballots).size >= @policy.panel_size {
    every id: Int {
      if @holds_against(id) { (old self).holds_against(id) }
    }
  }

  stage = @stage(ballot.cast_at)
  if stage is not :hearing | :appeal { fail Refusal.wrong_stage(stage) }
  if @has_voted(ballot.panelist) { fail Refusal.already_voted }
  wanted = @put_to_vote(ballot.cast_at)
  if not is_each_of(ballot.votes.map(vote => vote.passage), wanted) { fail Refusal.wrong_passages }
  if stage == :hearing { @ballots.push(ballot) } else { @appeal_ballots.push(ballot) }
}

// The passages that a ballot has to cover.
pub fn Case.put_to_vote(self, now: Moment) -> List<Int> {
  match @stage(now) {
    :hearing => @at_issue()
    :appeal => @contested()
    else => []
  }
}

pub fn Case.has_voted(self, panelist: Str) -> Bool {
  @ballots.any(ballot => ballot.panelist == panelist)
    or @appeal_ballots.any(ballot => ballot.panelist == panelist)
}

fn Case.is_full(self, ballots: [Ballot]) -> Bool { ballots.size >= @policy.panel_size }

fn Ballot.says(self, id: Int, verdict: Verdict) -> Bool {
  @votes.any(vote => vote.passage == id and vote.verdict == verdict)
}

// Whether a full panel's majority gave this verdict.
fn Case.decides(self, ballots: [Ballot], id: Int, verdict: Verdict) -> Bool {
  @is_full(ballots) and ballots.count(ballot => ballot.says(id, verdict)) > ballots.size / 2
}

// The passages that count as copied.
pub fn Case.upheld(self) -> List<Int> {
  claim every id: Int { result.has(id) == @holds_against(id) }
  claim every id in result { @had_chance_to_answer(id) }

  prove every id: Int {
    if votes_for(@ballots, id, :copied) > 0 { @notice is some(notice) and notice.passages.has(id) }
  }

  @at_issue().filter(id => {
    @decides(@ballots, id, :copied) and not @decides(@appeal_ballots, id, :not_copied)
  })
}

spec fn votes_for(ballots: [Ballot], id: Int, verdict: Verdict) -> Int {
  ballots.count(ballot => ballot.votes.any(vote => vote.passage == id and vote.verdict == verdict))
}

spec fn Case.holds_against(self, id: Int) -> Bool {
  @evidence.stands(id)
    and @ballots.size >= @policy.panel_size
    and 2 * votes_for(@ballots, id, :copied) > @ballots.size
    and (@appeal_ballots.size < @policy.panel_size
      or 2 * votes_for(@appeal_ballots, id, :not_copied) <= @appeal_ballots.size)
}

spec fn Case.had_chance_to_answer(self, id: Int) -> Bool {
  @notice is some(notice)
    and notice.passages.has(id)
    and @opened_at is some(opened)
    and @ballots.first() is some(first)
    and (answers_all(@reply, @notice, @evidence)
      or first.cast_at >= opened + 24h * @policy.reply_days)
}

pub fn Case.copied_words(self) -> Int {
  claim result == @evidence.counted_before(@upheld(), @evidence.is_supplied.size)

  @evidence.words_in_all(@upheld())
}

// A passage is `set_aside` if it no longer stands, after late material or a late team.
pub type Outcome = upheld | cleared | overturned | set_aside

// The reasons are those of each panel's majority.
pub data Finding is Json {
  passage: Int,
  outcome: Outcome,
  reasons: List<Text>,
  appeal_reasons: List<Text>,
}

// One for each passage in the notice. There are none until the panel has ruled.
pub fn Case.findings(self) -> List<Finding> {
  claim result.map(finding => finding.passage)
    == if @ballots.size == @policy.panel_size { @shown() } else { [] }
  claim every finding in result { @had_chance_to_answer(finding.passage) }
  claim every finding in result {
    (finding.outcome == :upheld) == @holds_against(finding.passage)
  }

  if not @is_full(@ballots) { return [] }
  notice = @notice else panic("there's no ballot without a notice")
  upheld = @upheld()
  notice.passages.map(id => {
    outcome: Outcome = if upheld.has(id) {
      :upheld
    } else if not @evidence.stands(id) {
      :set_aside
    } else if @decides(@ballots, id, :copied) {
      :overturned
    } else {
      :cleared
    }

    Finding {
      passage: id,
      outcome,
      reasons: @reasons(@ballots, id),
      appeal_reasons: @reasons(@appeal_ballots, id),
    }
  })
}

fn Case.reasons(self, ballots: [Ballot], id: Int) -> List<Text> {
  ballots
    .flat_map(ballot => ballot.votes.filter(vote => vote.passage == id))
    .filter(vote => @decides(ballots, id, vote.verdict))
    .map(vote => vote.reason)
}

// ## The appeal

spec fn is_in_time_to_appeal(ballots: [Ballot], policy: Policy, at: Moment) -> Bool {
  ballots.size == policy.panel_size
    and ballots.last() is some(deciding)
    and at < deciding.cast_at + 24h * policy.appeal_days
}

spec fn Case.may_appeal(self, at: Moment) -> Bool {
  @appeal is none and is_in_time_to_appeal(@ballots, @policy, at)
}

pub fn Case.lodge(edit self, take appeal: Appeal) {
  // A first appeal is taken exactly if it's in time, and lists upheld findings once each.
  claim succeeds
    == ((old self).may_appeal(appeal.sent_at)
      and not appeal.passages.is_empty()
      and Set.of(appeal.passages).size == appeal.passages.size
      and every id in appeal.passages { (old self).holds_against(id) })
  claim if succeeds { @appeal == appeal } else { self == old self }

  // Appealing changes no finding by itself.
  claim every id: Int { @holds_against(id) == (old self).holds_against(id) }

  stage = @stage(appeal.sent_at)
  if stage != :ruled { fail Refusal.wrong_stage(stage) }
  if not is_choice_from(appeal.passages, @upheld()) { fail Refusal.wrong_passages }
  @appeal = appeal
}

// The passages in the appeal that are still matches.
fn Case.contested(self) -> List<Int> {
  appeal = @appeal else return []
  appeal.passages.filter(id => @evidence.stands(id))
}
