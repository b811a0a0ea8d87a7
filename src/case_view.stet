// A case as it's sent to someone. access.stet decides which passages and names go in it.
import json { Json }
import ./access { Origin, Viewer }
import ./aliases
import ./evidence { Evidence, WorkNumber }
import ./hearing { Appeal, Case, Finding, Reply, Stage }
import ./state { CaseFile, State }
import ./words { Splitting, Word }

// Whether the other work was handed in before or after the student's, or for an earlier assignment.
pub type Order = before | after | earlier

// A student sees each other submission by its alias, which is "Student 1" and so on. Only staff get
// a `course` and an `assignment`, and only for an earlier one.
pub data Source { student: Text, handed_in: Order, course: Text? = none, assignment: Text? = none }

// Tells staff whose submission an alias stands for.
pub data Alias { alias: Text, student: Text, course: Text? = none, assignment: Text? = none }

// `text` is always from the student's own submission, so it gives away nobody else's work.
// `supplied` has the parts of it that are the instructor's, and `words` counts those of the rest
// that still match.
pub data PassageView {
  id: Int,
  text: Text,
  supplied: List<Text>,
  words: Int,
  stands: Bool,
  found_in: Int,
  sources: List<Source>,
}

pub data NoticeView { passages: List<Int>, message: Text, sent_at: Moment }

// `copied_words` counts the words of the findings that are upheld today.
pub data Ruling { ruled_at: Moment, findings: List<Finding>, copied_words: Int, appeal_due: Moment }

// What only panelists are told. Nobody sees a ballot before its panel has ruled.
pub data Voting { passages: List<Int>, has_voted: Bool }

// What only screeners are told.
pub data Screening { passages_left_out: Int, dismissed_because: Text? }

pub data CaseView is Json {
  id: Text,
  assignment: Text,
  student: Text,
  stage: Stage,
  passages: List<PassageView>,
  aliases: List<Alias>?,
  notice: NoticeView?,
  opened_at: Moment?,
  reply_due: Moment?,
  reply: Reply?,
  ruling: Ruling?,
  appeal: Appeal?,
  voting: Voting?,
  screening: Screening?,
}

pub fn of(state: State, viewer: Viewer, id: Str, file: CaseFile, now: Moment) -> CaseView {
  // The passages that the viewer may see are quoted from the submission that the case is about.
  spec own_text = access.case_text(state, viewer, file)
  claim result.passages.map(view => view.id) == access.visible_passages(viewer, file.case)
  claim every view in result.passages {
    view.quotes(
      file.case.evidence,
      own_text,
      access.splitting(state, viewer, file.assignment).split(own_text),
    )
  }

  // Every upheld finding is on one of those, and the ruling counts just those findings' words.
  claim every upheld in file.case.upheld() { result.passages.any(view => view.id == upheld) }
  claim if result.ruling is some(ruling) {
    ruling.findings == file.case.findings()
      and ruling.copied_words == file.case.copied_words()
      and ruling.appeal_due == file.case.appeal_due()
  }

  claim result.reply_due == file.case.reply_due()

  case = file.case
  text = access.case_text(state, viewer, file)
  splitting = access.splitting(state, viewer, file.assignment)
  naming = naming_for(state, viewer, file)
  screening = Screening {
    passages_left_out: case.evidence.left_out,
    dismissed_because: case.dismissal?.reason,
  }

  voting = Voting { passages: case.put_to_vote(now), has_voted: viewer.has_voted(case) }
  CaseView {
    id,
    assignment: file.assignment,
    student: state.name_of(viewer.course(), case.student),
    stage: case.stage(now),
    passages: passage_views(file, access.visible_passages(viewer, case), text, splitting, naming),
    aliases: naming.alias_list(file),
    notice: case.notice.map(sent => NoticeView {
      passages: sent.passages,
      message: sent.message,
      sent_at: sent.sent_at,
    }),
    opened_at: case.opened_at,
    reply_due: case.reply_due(),
    reply: case.reply,
    ruling: ruling_of(case),
    appeal: case.appeal,
    voting: if viewer.may(:vote) { voting } else { none },
    screening: if viewer.may(:screen) { screening } else { none },
  }
}

fn ruling_of(case: Case) -> Ruling? {
  Ruling {
    ruled_at: try case.ruled_at(),
    findings: case.findings(),
    copied_words: case.copied_words(),
    appeal_due: try case.appeal_due(),
  }
}

// Whether this shows a passage in its student's own bytes, with all of its words and no other, and
// gives as its `words` the number that a finding on it counts.
spec fn PassageView.quotes(self, found: Evidence, text: Str, all_words: [Word]) -> Bool {
  passage = found.passages.get(@id) else return false
  first = all_words.get(passage.start) else return false
  last = all_words.get(passage.end - 1) else return false
  all_words.size == found.is_supplied.size
    and @text.size == last.end - first.start
    and appears_at(text, @text, first.start)
    and (every at, word in all_words {
      (first.start < word.end and word.start < last.end) == (passage.start <= at < passage.end)
    })
    and @words == found.counted_before([@id], all_words.size)
}

fn passage_views(
  file: CaseFile,
  ids: [Int],
  text: Str,
  splitting: Splitting,
  naming: Naming,
) -> List<PassageView> {
  claim result.map(view => view.id) == ids
  claim every view in result { view.quotes(file.case.evidence, text, splitting.split(text)) }

  all_words = splitting.split(text)
  found = file.case.evidence

  // A change to how words are split would otherwise quote the wrong ones from an older case.
  if all_words.size != found.is_supplied.size {
    panic("a submission has the words that were scanned")
  }

  ids.map(id => {
    passage = found.passages[id]
    PassageView {
      id,
      text: quote(text, all_words[passage.start..passage.end]),
      supplied: supplied_parts(found, id).map(((start, end)) => quote(text, all_words[start..end])),
      words: found.words_in_all([id]),
      stands: found.stands(id),
      found_in: passage.found_in,
      sources: passage.sources.map(work => naming.source(file, work)),
    }
  })
}

fn quote(text: Str, stretch: [Word]) -> Text {
  require not stretch.is_empty()

  copy text[stretch[0].start..stretch[stretch.size - 1].end]
}

// The stretches of supplied words in a passage, each as a start and an end.
fn supplied_parts(found: Evidence, id: Int) -> List<(Int, Int)> {
  claim every at: Int {
    result.any(part => part.0 <= at < part.1)
      == (found.passages[id].start <= at < found.passages[id].end and found.is_supplied[at])
  }

  var parts = List<(Int, Int)>()
  for at in found.passages[id].start..found.passages[id].end {
    invariant every part in parts { part.0 < part.1 <= at }

    if not found.is_supplied[at] { continue }
    if edit parts.last() is some(part) and part.1 == at {
      part.1 = at + 1
    } else {
      parts.push((at, at + 1))
    }
  }

  parts
}

// ## What the sources are called

// Staff know each source by its author's name, and the student by its alias.
type Naming = by_name(Map<WorkNumber, Origin>) | by_alias(Map<WorkNumber, Text>)

fn naming_for(state: State, viewer: Viewer, file: CaseFile) -> Naming {
  origins = access.source_origins(state, viewer, file) else return :by_alias(aliases.names_in(file))
  :by_name(origins)
}

fn Naming.source(self, file: CaseFile, work: WorkNumber) -> Source {
  handed_in = order_of(file, work)
  match self {
    :by_name(origins) => {
      origin = origins.get(work) else panic("each source has an origin")
      Source {
        student: origin.name,
        handed_in,
        course: origin.course,
        assignment: origin.assignment,
      }
    }
    :by_alias(names) => {
      alias = names.get(work) else panic("each source that the student is shown has an alias")
      Source { student: alias, handed_in }
    }
  }
}

// Returns none for the student, who is never told whose the aliases are.
fn Naming.alias_list(self, file: CaseFile) -> List<Alias>? {
  :by_name(origins) = self else return none
  aliases.names_in(file).map((work, alias) => {
    origin = origins.get(work) else panic("each alias has an origin")
    Alias { alias, student: origin.name, course: origin.course, assignment: origin.assignment }
  })
}

fn order_of(file: CaseFile, work: WorkNumber) -> Order {
  if work >= file.case.evidence.first_earlier {
    :earlier
  } else if work < file.work {
    :before
  } else {
    :after
  }
}
