# Copied Coursework Hearings

An HTTP service that finds shared passages in online coursework, and takes each case through
screening, the student's reply, a panel and an appeal. A similarity score decides nothing.

## Running it

    stet build
    ADMIN_NAME=admin ADMIN_PASSWORD='a long admin secret' tmp/main

It listens on 127.0.0.1:8080 and saves its data in data/. `HOST`, `PORT` and `DATA` change those.
While it runs, this takes a case to a ruling:

```sh
call() { curl -s "127.0.0.1:8080$3" -X "$2" -H "Authorization: Bearer $1" ${4:+--json "$4"}; }
admin=$(curl -s 127.0.0.1:8080/login --json '{"name":"admin","password":"a long admin secret"}' | jq -r .token)
course=/courses/$(call $admin POST /courses '{"title":"Botany"}' | jq -r .id)
enroll() {
  curl -s 127.0.0.1:8080/join --json "{\"name\":\"$1\",\"password\":\"a long demo secret\"}" | jq -r .token
  call $admin PUT $course/people/$1 "{\"role\":\"$2\"}" >/dev/null
}
ivy=$(enroll ivy instructor) sam=$(enroll sam screener) pat=$(enroll pat panelist)
ann=$(enroll ann student) bo=$(enroll bo student)

essay=$course/assignments/$(call $ivy POST $course/assignments '{"title":"Leaves","policy":{"panel_size":1}}' | jq -r .id)
call $ivy POST $essay/materials '{"title":"Question","text":"Why are leaves green?"}'
work='{"text":"Why are leaves green? Their pigment soaks up red and blue light and reflects the rest."}'
call $ann POST $essay/submissions "$work"
call $bo POST $essay/submissions "$work"
call $ivy POST $essay/close
call $ivy POST $essay/scan

case=$course/cases/$(call $sam GET $essay/groups | jq -r '.groups[0].cases[1].id')
call $sam POST $case/notice '{"passages":[0],"message":"Where did this come from?"}'
call $bo POST $case/open
call $bo POST $case/reply '{"answers":[{"passage":0,"stance":"deny","explanation":"I wrote it."}]}'
call $pat POST $case/ballots '{"votes":[{"passage":0,"verdict":"copied","reason":"It matches earlier work."}]}'
call $bo GET $case | jq .ruling
```

## How matching works

- Words are compared without case, punctuation or invisible characters. Each Chinese or Japanese
  character is a word. An accent or a voicing mark may be composed or apart, and a wide or narrow
  form, a Kangxi radical or a subscript digit is the usual character. An assignment keeps the rules
  for words that it was scanned with.
- The Cyrillic а е о р с у х і ј ѕ are the Latin a e o p c y x i j s, and the Greek ο is o, in either
  case and with any accent. Passages are still quoted as they were typed. Other look-alikes don't
  match. Thai, Lao, Khmer and Burmese are only split at spaces and punctuation, so copying in them is
  mostly missed.
- A word is **supplied** if it's among four in a row from the instructor's material, or in a shorter
  line of the material that appears whole. Any of Unicode's line breaks ends a line. Supplied words
  are taken out before matching.
- A **match** is `shortest_match` of the remaining words in a row, which someone outside the
  student's team also has in the same assignment, or in an earlier one that it lists. Overlapping
  matches join into one **passage**.
- Each submission with a passage gets a **case**, whoever handed in first. Cases that are linked by
  matches, directly or through others, are a **group**.

Material can be added at any time, and the teams can be replaced. After the scan, teams can only be
added, grow or join, so one that's recorded by mistake can't be taken back. A list that parts two
teammates gets 409 `splits_team`. After late material or a late team, every case goes by the **fair
scan**, which is the scan as it would have been with all the material and the teams so far.

- A word of a passage keeps counting only if it's in a match of the fair scan, and one that has
  stopped never counts again. A passage that's left with fewer than `shortest_match` no longer
  `stands`, and its finding is set aside. Text that's shared with a teammate isn't `supplied`.
- A passage's sources and `found_in` come from the fair scan's matches that cover a word that counts
  in it. With no such word it has no sources, and `found_in` is 1. Taking out more words can bring
  others together, so a source may be new, and have no case.
- Groups only split. Two cases stay together if the fair scan links them too.
- No case or passage is added. Passages keep their ids and their text, and notices, replies,
  ballots, appeals and deadlines stay as they are.

## Earlier assignments

Until the scan, an instructor can list scanned assignments from any course that they now teach. The
list stands if they later leave. The scan compares each submission with those of the listed
assignments too, by its own policy and rules for words, and doesn't follow their lists.

- Only the assignment's own submissions get cases. Nothing in a listed one changes, and nobody gains
  access to it.
- The material of the assignment and of all that it lists is supplied, in all the work that's
  compared.
- An earlier submission is never a source for its own author, or for the author's teammate in this
  assignment or in that one. It still counts in `found_in`. Teams don't chain, and an earlier team
  excuses no other assignment's work.
- Cases that match the same earlier submission are linked, even on different passages. A match
  between two earlier submissions links nothing.
- Earlier submissions come first among a passage's sources, in the list's order and then as handed
  in. Their `handed_in` is `earlier`. Staff get the author's name, and the `course` and `assignment`
  ids. The student gets only an alias, a different one for each submission.
- Late material or a late team on a listed assignment also gives a fair scan to each scanned one that
  lists it, whoever teaches that. All of those cases are revised together, before the 204.

| A list is refused with | If, in this order |
|-|-|
| 404 | One of them isn't in a course that the caller now teaches |
| 409 `not_scanned` | One of them isn't scanned |
| 409 `scanned` | The assignment itself is |
| 400 `listed_twice` | One is repeated |
| 409 `full` | It has more than four, or over 2,000 submissions in all, or one would be on more than four lists |

## A case's stages

| Stage | What happens next |
|-|-|
| `screening` | A screener sends one notice, of the passages that deserve an answer. |
| `notified` | The student opens it, which starts their `reply_days`. They see those passages in their own words, and the others as "Student 1" and so on. |
| `awaiting_reply` | The student replies to just those that still stand and that they haven't answered. A late reply is taken until the first ballot. |
| `hearing` | The first `panel_size` panelists to vote are the panel. Their majority decides each passage. |
| `ruled` | The student has `appeal_days` to appeal any of the findings that were upheld. |
| `appeal` | As many panelists again, none of them from the first panel, uphold or overturn each. |
| `final` | The instructor can see the case, if a finding is still upheld. |
| `dismissed` | Nothing. A screener can dismiss a case until the first ballot. |
| `void` | Nothing. After late material or a late team, no passage at issue stands. |

A finding is `upheld`, `cleared`, `overturned` or `set_aside`. Screeners see every case, a student
sees their own once it has a notice, and panelists see those at or past a hearing. A notice's
message or a vote's reason is refused if it has the whole account name of another student in the
group, even one that has since split, of anyone who has been one of the case's sources, or of an
earlier source that the scan gave any case in that group. The student's own name is allowed. The
`message` of that `names_a_student` error has a name that was found. It can't catch a first name or a
description, so staff still have to take care. **Staff must leave an earlier source's course out of
a notice or a ballot.** Neither its title nor its id is refused, and the student would read it.

### Adding to a notice

Until the first ballot, any screener can add passages to the notice, as often as they need to. It
keeps its message, and lists the old and the new in ascending order. The case is then `notified`,
**even if the student had opened it or replied,** so that they have a chance to answer each passage:

- They have to open it again. Until then it has no `opened_at` or `reply_due`, and they see only the
  passages that they were shown before. Opening it starts all of `reply_days` afresh. The sources
  that they had seen keep their aliases.
- Their earlier answers stay, and can't be changed. They reply to the rest, and `reply` then has all
  the answers in the order that they were given, with the latest `sent_at`.
- Panelists can't see the case until it's back at `hearing`.

A case that has no notice, is dismissed or void, or has a ballot gets 409 `wrong_stage`. Otherwise an
empty list gets 400 `wrong_passages`, and so does a passage that's repeated, unknown, already in the
notice or no longer standing.

## Routes

Bodies are JSON. `POST /join` and `POST /login` take a `name` and a `password`, and return a bearer
`token`, which `POST /logout` ends. A name can't be an email address. An error is
`{"error": code, "message": words}`. A list has `items` and `next`, and takes `?from=NEXT&limit=50`.
Below, C is `/courses/ID`, A is `C/assignments/ID` and K is `C/cases/ID`.

| Route | Who | Body |
|-|-|-|
| `POST /courses` | administrator | `title` |
| `GET /courses` | anyone signed in, for their own | |
| `PUT C/people/NAME` | administrator | `role`: `instructor`, `student`, `screener` or `panelist` |
| `GET C/people`, `DELETE C/people/NAME` | administrator | |
| `POST C/assignments` | instructor | `title`, and optionally `policy` |
| `GET C/assignments` | everyone in the course | |
| `POST A/materials` | instructor | `title`, `text` |
| `PUT A/teams` | instructor | `teams`: lists of names, which replace the old ones |
| `PUT A/earlier` | instructor, until the scan | `assignments`: each a `course` and an `assignment` id, which replace the old ones |
| `POST A/submissions` | student, once | `text` |
| `GET A/materials`, `A/teams`, `A/earlier`, `A/submissions` | instructor, screener | |
| `GET A/submissions/NAME` | those, and its author | |
| `POST A/close`, and then `POST A/scan` | instructor, once | |
| `GET A/groups` | screener | |
| `GET C/cases`, optionally with `?stage=`, and `GET K` | as above | |
| `POST K/notice` | screener | `passages`, `message` |
| `POST K/notice/passages` | screener | `passages` |
| `POST K/dismissal` | screener | `reason` |
| `POST K/open` | the student | |
| `POST K/reply` | the student | `answers`: each a `passage`, a `stance` (`admit`, `deny` or `no_comment`) and an optional `explanation` |
| `POST K/ballots` | panelist | `votes`: each a `passage`, a `verdict` (`copied` or `not_copied`) and a `reason` |
| `POST K/appeal` | the student | `passages`, `grounds` |

A `policy` has `shortest_match` (5 to 50, by default 8), `reply_days` and `appeal_days` (1 to 365, by
default 14) and `panel_size` (1, 3, 5 or 7, by default 3). A person has one role in a course, for
good. An assignment's scans, materials, teams and lists are taken one at a time. Its late material and
teams also take turns with any list that names it, and with the scans, materials and teams of the
assignments that list it. A request that waits four minutes gets 409 `try_again`, and changes nothing.

**Limits.** A submission or a material has up to 10,000 words in 100,000 bytes, and a message, reason
or explanation up to 4,000 bytes. An assignment has up to 2,000 submissions. It takes up to 200
materials until the scan, and up to 400 in all after it. A team has up to 50 students. A case keeps
its 100 longest passages, and tells the screener how many it left out. A passage lists its 10 earliest
sources. Scanning 2,000 submissions of the largest size took 13 to 45 seconds with nearly 400 of the
largest materials, late material or a late team took about as long, and the server used up to 3.8 GB
of memory. Different assignments may be scanned at once, and each needs its own. A case with the
longest reply and ballots keeps 6 MB more in memory.

With the largest list, which makes 4,000 such submissions, and 1,600 to 1,800 of the largest
materials in all, a scan took 32 to 72 seconds. A late change that gave five such assignments a fair
scan took 3 to 5.5 minutes, so a client or a proxy has to wait that long, and a request that's
queued behind it may get `try_again`. The server used up to 8.7 GB, including its stored data.

## What's proved, and what's tested

The proofs take the server library's store on trust, and say nothing of a request that panics. They
use the program's own splitting of a text into words and lines, and its rule for when two words are
the same. The words are proved to be in order and apart, and the rest of that is only tested.

**Proved about supplied text and matches**
- A scan reads all the stored materials and submissions of its assignment and of those on its list.
  A case is against the author of one of the assignment's own submissions, and a word in it is
  marked as supplied exactly if it's in four words in a row from a material, or in a whole shorter
  line of one.
- All of a passage lies in matches, and each of its sources shares one of them. A match is
  `shortest_match` unsupplied words in a row that the source has too, among its own unsupplied words.
  Finding every match, keeping the longest passages, listing all the earliest sources, their order,
  `found_in` and saving what the matcher found are only tested.
- After a scan or a fair scan, no source is the student's own work, or by their teammate in this
  assignment or in the source's. That's given that nobody is in two of an assignment's teams, which
  is only tested. Given that too, teams count as split exactly if two students who were together no
  longer are. That each late team or material gets its fair scans, in its own assignment and in
  those that list it, is only tested.
- After the fair scan, a word that still counts isn't supplied by any material, old or new, and is in
  one of that scan's matches. Every source shares a match that covers such a word. Given the matches,
  no other word stops counting. Listing the cases and saving the result for each are only tested.
  Once it's saved, a case is proved to be read with it.
- Given the fair scan's links, two cases stay together exactly if they were together and are linked.
  Finding the links is only tested.
- A fair scan never adds a finding, or raises `copied_words`.

**Proved about findings and appeals**
- Every finding is about a passage in a notice that the student opened after its last addition, and
  the voting began only after they had answered each passage that stands or their time from that
  opening was up. The student and the panel are then given exactly the notice's passages.
- A notice loses no passage and keeps its message, and never changes after the first ballot. An
  addition is taken exactly if the case has a notice, isn't void, has no ballot or dismissal, and it
  lists once each one or more passages that stand and were left out. It adds just those, and a refusal
  changes nothing. Their order is only tested.
- A passage's `text` is from the case's own submission, and has all of that passage's words and no
  others. Its `words` is the number that a finding on it counts. The stretches that are picked for
  `supplied` have just its supplied words. Quoting them is only tested.
- A reply is taken exactly if the notice has been opened as it now is, the case has no ballot or
  dismissal, and it answers once each of the notice's passages that stand and have no answer, of which
  there has to be one. No answer is lost or changed. Only an addition to the notice moves `reply_due`,
  and while such a passage has no answer, voting doesn't begin before it.
- A ruling has a finding on each passage in the notice. A passage stands exactly if `shortest_match`
  or more of its words count.
- A finding is upheld exactly when its passage stands, most of a full panel voted that it was copied,
  and no appeal panel's majority disagreed. An appeal's ballot never adds a finding, and nobody
  votes twice on a case, even across the two panels.
- A ruling's `copied_words` counts each word of the upheld passages once, and none that's marked as
  supplied or unmatched.
- An appeal is taken exactly if it's the first, lists one or more upheld findings once each, and
  comes before `appeal_due`. That's `appeal_days` after the deciding ballot, and never moves. Until
  then, a case with an upheld finding and no appeal is `ruled`. An appeal's panel votes only on what
  was appealed.

**Proved about anonymity**
- What a student is sent when they ask for a case or try a step of one, including a refusal, stays
  the same whatever becomes of another student's stored name, submission, case or reply in any
  course, and whichever earlier assignments are listed. That's with the student's own case as it is.
  It does tell them which of their words were matched, by how many others, in what order and whether
  in an earlier assignment, and what staff wrote to them. Timing isn't covered. That those routes
  send just what the proved functions return, and that the other routes give nothing away, is only
  tested.
- The access checks give a student no case or submission but their own, and no source's name or
  course.

**Proved for every route.** Only an administrator sets up a course, and a role never changes. Only
its instructor sets its work. An assignment keeps its policy and never goes back a phase. After the
scan, the version of its rules for words doesn't change, and no team is split. Its list of earlier
assignments is set only before the scan, and has only scanned ones that the caller teaches. A student
hands in their own work while it's open. Submissions and materials never change. Adding material or a
team rewrites no case's record, so the length of replies and ballots adds nothing to what it has to
save. Every scan goes through the function that makes it wait its turn. The waiting is only tested.

**Checked on every change.** A case begins at the scan, with nothing on its record. Each step is
taken by the right person, so only a screener adds to a notice. No step loses anything from the
record, which keeps the times of an earlier opening and reply. Opening, a reply, a ballot and an
appeal have the server's time. A word that has stopped counting never counts again, no passage is
added or moved, and a case only moves to a group that's led by one it was already with. A case's
passages don't overlap. A case is only revised by an instructor of its course, or along with
material or teams for an assignment that its own lists.

**Checked whenever a case is shown.** Its submission is its student's, and has as many words as were
scanned.

**Only tested,** besides what's named above: refusing names in free text, what staff may see, keeping
courses apart, that a later assignment's material and teams revise no earlier case, finding an
account by its name, that a repeated step saves nothing, that an addition keeps the aliases,
simultaneous requests, and recovery from a crash.

The scan, the fair scan and a case's steps are each compared with a plain version. Two searches send
generated requests, and between them save every step of a case. test/run.py takes the largest case,
the most additions and the longest bodies through the built server, and slow/largest_class.py the
largest assignment, with 200 materials. test/repeated_scans.py measures one scan that's asked for
many times. slow/longest_records.py adds a late team and the 400th material to 120 cases with the
longest replies and ballots. slow/largest_lists.py takes late material and a late team through five
of the largest assignments at once, each with the largest list.
