# Copied Coursework Hearings

This is an HTTP service for a course provider that has to deal fairly with suspected copying. It
finds the passages that students' work shares, leaving out the instructor's own text and permitted
teamwork. It then takes each student's case through screening, the student's reply, a panel and an
appeal. A similarity score decides nothing. A panel issues a finding on each passage, and the service
attaches no penalty to it.

## Who does what

Everyone signs up for their own account. Only their role in a course decides what they may see and
do there.

- An **administrator** creates the courses, and gives each person one of the four roles below.
- An **instructor** sets an assignment, uploads the text that the students were given, which is its
  **material**, and records any teams. They close the assignment and scan it. They learn of a case
  only if it ends with a finding against the student.
- A **screener** reads what the scan found. They dismiss a case, or send the student a notice of the
  passages that deserve an answer.
- A **student** hands in work, answers a notice, and may appeal. Staff see whose work was matched, but
  the student sees only aliases.
- A **panelist** votes on whether each passage was copied, or hears an appeal against other panelists'
  ruling.

## Running it

Build the server, and start it with a name and a password for its administrator:

    stet build
    ADMIN_NAME=admin ADMIN_PASSWORD='a long admin secret' tmp/main

It listens on 127.0.0.1:8080 and saves its data in data/. `HOST`, `PORT` and `DATA` change those.

This example takes a case to a ruling. Run it in another terminal, with curl 7.82 or later and jq. It
creates five accounts, so start the server with a new `DATA` folder to run it again.

```sh
url=127.0.0.1:8080
# call TOKEN METHOD PATH [BODY]
call() { curl -s "$url$3" -X "$2" -H "Authorization: Bearer $1" --json "$4"; }
admin=$(curl -s $url/login --json '{"name":"admin","password":"a long admin secret"}' | jq -r .token)

# The administrator sets up a course.
course=/courses/$(call $admin POST /courses '{"title":"Botany"}' | jq -r .id)
enroll() {
  curl -s $url/join --json "{\"name\":\"$1\",\"password\":\"a long demo secret\"}" | jq -r .token
  call $admin PUT $course/people/$1 "{\"role\":\"$2\"}" >/dev/null
}
ivy=$(enroll ivy instructor) sam=$(enroll sam screener) pat=$(enroll pat panelist)
ann=$(enroll ann student) bo=$(enroll bo student)

# Ivy sets a question. Ann and Bo hand in the same answer, and Ivy scans the work.
essay=$course/assignments/$(call $ivy POST $course/assignments '{"title":"Leaves","policy":{"panel_size":1}}' | jq -r .id)
call $ivy POST $essay/materials '{"title":"Question","text":"Why are leaves green?"}'
work='{"text":"Why are leaves green? Their pigment soaks up red and blue light and reflects the rest."}'
call $ann POST $essay/submissions "$work" >/dev/null
call $bo POST $essay/submissions "$work" >/dev/null
call $ivy POST $essay/close >/dev/null
call $ivy POST $essay/scan | jq -r '"The scan found \(.cases) cases in \(.groups) group."'

# Sam sends Bo a notice, Bo opens it and replies, and Pat rules.
bos_case=$course/cases/$(call $sam GET $essay/groups | jq -r '.groups[].cases[] | select(.student == "bo").id')
call $sam POST $bos_case/notice '{"passages":[0],"message":"Where did this come from?"}' |
  jq -r '"After the notice, the stage is \(.stage)."'
call $bo POST $bos_case/open | jq -r '.passages[] | "Bo shares this with \(.sources[0].student): \(.text)"'
call $bo POST $bos_case/reply '{"answers":[{"passage":0,"stance":"deny","explanation":"I wrote it."}]}' |
  jq -r '"After the reply, the stage is \(.stage)."'
call $pat POST $bos_case/ballots '{"votes":[{"passage":0,"verdict":"copied","reason":"It matches word for word."}]}' |
  jq -r '"After the ballot, the stage is \(.stage)."'
call $bo GET $bos_case | jq -r '.ruling | "The finding is \(.findings[0].outcome), with \(.copied_words) copied words."'
```

It prints these lines. The question is in both essays too, but doesn't count, since Ivy supplied it.

```text
The scan found 2 cases in 1 group.
After the notice, the stage is notified.
Bo shares this with Student 1: Their pigment soaks up red and blue light and reflects the rest
After the reply, the stage is hearing.
After the ballot, the stage is ruled.
The finding is upheld, with 12 copied words.
```

## What's proved, and what's only tested

These are **proved** of the functions that decide them, for every input:

- A word that the material supplies, by the rule below, never counts. No word counts twice.
- A finding is upheld only by a panel's majority, on a passage that the student was shown and had a
  chance to answer.
- Neither an appeal, nor material or a team that's added after the scan, ever adds a finding.
- The case that a student is shown doesn't depend on another student's stored name, work or reply. It
  has only what the scans found and what was written in that case.

It's **only tested** that text is split into the right words, that every match is found, that each
route lets the right person through and uses those functions, that names are refused in what staff
write, and that the server recovers from a crash. [The last section](#the-proofs-and-tests-in-detail)
has the full lists.

## How matching works

- Words are compared without case, punctuation or invisible characters. Each Chinese or Japanese
  character is a word. An accent or a voicing mark may be composed or apart, and a wide or narrow
  form, a Kangxi radical or a subscript digit is the usual character. An assignment keeps the rules
  for words that it was scanned with.
- I, i, İ (U+0130) and ı (U+0131) are one letter, whether İ's dot is composed or apart.
- The Cyrillic а е о р с у х і ј ѕ are the Latin a e o p c y x i j s, and the Greek ο is o, in either
  case and with any accent. Passages are still quoted as they were typed.
- A word is **supplied** if it's among four in a row from the instructor's material, or in a shorter
  line of the material that appears whole. Any of Unicode's line breaks ends a line, and so does a
  blank of three or more underscores (U+005F) in a row. No other kind of blank does, such as dots,
  dashes or wide underscores. Supplied words are taken out before matching.
- A **match** is `shortest_match` of the remaining words in a row, which someone outside the
  student's team also has in the same assignment, or in an earlier one that it lists. Overlapping
  matches join into one **passage**.
- Each submission with a passage gets a **case**, whoever handed in first. Cases that are linked by
  matches, directly or through others, are a **group**.

Material can be added at any time, and the teams can be replaced. After the scan, teams can only be
added, grow or join, and a list that parts two teammates gets 409 `splits_team`. Material or a team
that comes after the scan is a **late change**. Every case then goes by the **fair scan**, which is
the scan as it would have been with all the material and the teams so far.

- A word of a passage keeps counting only if it's in a match of the fair scan, and one that has
  stopped never counts again. A passage that's left with fewer than `shortest_match` no longer
  `stands`, and its finding is set aside. Text that's shared with a teammate isn't `supplied`.
- A passage's sources and `found_in` come from the fair scan's matches that cover a word that counts
  in it. With no such word it has no sources, and `found_in` is 1. Taking out more words can bring
  others together, so a source may be new, and have no case.
- Groups only split. Two cases stay together if the fair scan links them too.
- No case or passage is added. Passages keep their ids and their text, and notices, replies,
  ballots, appeals and deadlines stay as they are.

## Earlier assignments

Until the scan, an instructor can list scanned assignments from any course that they now teach. The
list stands if they later leave. The scan compares each submission with those of the listed
assignments too, by its own policy and rules for words, and doesn't follow their lists.

- Only the assignment's own submissions get cases. Nothing in a listed one changes, and nobody gains
  access to it.
- The material of the assignment and of all that it lists is supplied, in all the work that's
  compared.
- An earlier submission is never a source for its own author, or for the author's teammate in this
  assignment or in that one. It still counts in `found_in`. Teams don't chain, and an earlier team
  excuses no other assignment's work.
- Cases that match the same earlier submission are linked, even on different passages. A match
  between two earlier submissions links nothing.
- Earlier submissions come first among a passage's sources, in the list's order and then as handed
  in. Their `handed_in` is `earlier`. Staff get the author's name, and the `course` and `assignment`
  ids. The student gets only an alias, a different one for each submission.
- Late material or a late team on a listed assignment also gives a fair scan to each scanned one that
  lists it, whoever teaches that. All of those cases are revised together, before the 204.

| A list is refused with | If, in this order |
|-|-|
| 404 | One of them isn't in a course that the caller now teaches |
| 409 `not_scanned` | One of them isn't scanned |
| 409 `scanned` | The assignment itself is |
| 400 `listed_twice` | One is repeated |
| 409 `full` | It has more than four, or over 2,000 submissions in all, or one would be on more than four lists |

## A case's stages

| Stage | What happens next |
|-|-|
| `screening` | A screener sends one notice, of the passages that deserve an answer. |
| `notified` | The student opens it, which starts their `reply_days`. They see those passages in their own words, and the others as "Student 1" and so on. |
| `awaiting_reply` | The student replies to just those that still stand and that they haven't answered. A late reply is taken until the first ballot. |
| `hearing` | The first `panel_size` panelists to vote are the panel. Their majority decides each passage. |
| `ruled` | The student has `appeal_days` to appeal any of the findings that were upheld. |
| `appeal` | As many panelists again, none of them from the first panel, uphold or overturn each. |
| `final` | The instructors can see the case from then on, if a finding is still upheld. |
| `dismissed` | Nothing. A screener can dismiss a case until the first ballot. |
| `void` | Nothing. After late material or a late team, no passage at issue stands. |

A finding is `upheld`, `cleared`, `overturned` or `set_aside`. Screeners see every case, a student
sees their own once it has a notice, and panelists see those at or past a hearing. Once a course's
instructors can see a case, whether or not they've looked, it stays in their view and their lists,
with its present stage and findings. So they can see that a finding was set aside.

A notice's message or a vote's reason is refused if it has the whole account name of another student
in the group, even one that has since split, of anyone who has been one of the case's sources, or of
an earlier source that the scan gave any case in that group. I, i, İ and ı are one letter here too,
in old cases and new, though accounts may differ by them. The `message` of that `names_a_student`
error has a name that was found. Staff still have to take care, since it has [limits](#known-limits).

### Adding to a notice

Until the first ballot, any screener can add passages to the notice, as often as they need to. It
keeps its message, and lists the old and the new in ascending order. The case is then `notified`,
**even if the student had opened it or replied,** so that they have a chance to answer each passage:

- They have to open it again. Until then it has no `opened_at` or `reply_due`, and they see only the
  passages that they were shown before. Opening it starts all of `reply_days` afresh.
- Their earlier answers stay, and can't be changed. They reply to the rest, and `reply` then has all
  the answers in the order that they were given, with the latest `sent_at`.
- Panelists can't see the case until it's back at `hearing`.

A case that has no notice, is dismissed or void, or has a ballot gets 409 `wrong_stage`. Otherwise an
empty list gets 400 `wrong_passages`, and so does a passage that's repeated, unknown, already in the
notice or no longer standing.

### Aliases

A source gets its alias, such as "Student 1", when it first comes into the student's view of the
case, by an opening or by late material or a late team. It takes the next unused number, in the
order of the passages and their sources. It keeps that alias in that case for good, even if it stops
being a source, and no other gets it.

Staff who can see a case also get its `aliases`, which lists all that have been given, in order of
number. Each has the `alias` and the `student`, and an earlier submission's also has its `course` and
`assignment`. It's empty until the first opening. A student never gets it.

## Routes

Bodies are JSON. `POST /join` and `POST /login` take a `name` and a `password`, and return a bearer
`token`, which `POST /logout` ends. A name can't be an email address. An error is
`{"error": code, "message": words}`. A list has `items` and `next`, and takes `?from=NEXT&limit=50`.
Below, C is `/courses/ID`, A is `C/assignments/ID` and K is `C/cases/ID`.

| Route | Who | Body |
|-|-|-|
| `GET /healthz`, which gets 200 while the server is up | anyone, with no token | |
| `POST /courses` | administrator | `title` |
| `GET /courses` | anyone signed in, for their own | |
| `PUT C/people/NAME` | administrator | `role`: `instructor`, `student`, `screener` or `panelist` |
| `GET C/people`, `DELETE C/people/NAME` | administrator | |
| `POST C/assignments` | instructor | `title`, and optionally `policy` |
| `GET C/assignments` | everyone in the course | |
| `POST A/materials` | instructor | `title`, `text` |
| `PUT A/teams` | instructor | `teams`: lists of names, which replace the old ones |
| `PUT A/earlier` | instructor, until the scan | `assignments`: each a `course` and an `assignment` id, which replace the old ones |
| `POST A/submissions` | student, once | `text` |
| `GET A/materials`, `A/teams`, `A/earlier`, `A/submissions` | instructor, screener | |
| `GET A/submissions/NAME` | those, and its author | |
| `POST A/close`, and then `POST A/scan` | instructor, once | |
| `GET A/groups` | screener | |
| `GET C/cases`, optionally with `?stage=`, and `GET K` | as above | |
| `POST K/notice` | screener | `passages`, `message` |
| `POST K/notice/passages` | screener | `passages` |
| `POST K/dismissal` | screener | `reason` |
| `POST K/open` | the student | |
| `POST K/reply` | the student | `answers`: each a `passage`, a `stance` (`admit`, `deny` or `no_comment`) and an optional `explanation` |
| `POST K/ballots` | panelist | `votes`: each a `passage`, a `verdict` (`copied` or `not_copied`) and a `reason` |
| `POST K/appeal` | the student | `passages`, `grounds` |

A `policy` has `shortest_match` (5 to 50, by default 8), `reply_days` and `appeal_days` (1 to 365, by
default 14) and `panel_size` (1, 3, 5 or 7, by default 3). A person has one role in a course, for
good. An assignment's scans, materials, teams and lists are taken one at a time. Its late material and
teams also take turns with any list that names it, and with the scans, materials and teams of the
assignments that list it. A request that waits four minutes gets 409 `try_again`, and changes nothing.
Different assignments may be scanned at once.

## Known limits

### Text that can count although the instructor gave it

- **A worksheet's numbers, right answers or stock phrases can join into a match** once the supplied
  questions between them are taken out. Upload the questions with their numbers. A screener can leave
  such a passage out of the notice, or dismiss the case.
- **A question that's typed another way has to be uploaded that way too,** which can be done after the
  scan. The known forms are Greek capitals, which drop their accents; Persian ی and ک typed as Arabic
  ي and ك; Romanian ș and ț typed as ş and ţ; x² typed as x2; ´ for an apostrophe; and a PDF's words
  that are hyphenated at the ends of lines.

### Copying that can be hidden for good

Material can't be taken back, and no case or passage is added after the scan.

- **Key words on lines of their own** are supplied wherever they appear, which can leave a copied
  sentence too short to match. Upload them on one line, of four words or more, or leave them out.
- **A forgotten template can fill a case's 100 passages,** and push out a shorter one that was really
  copied. Upload templates before the scan. A screener sees `passages_left_out` if any were lost.
- **U+3164, the Hangul filler, in place of each space** makes a text one word, which gets no case.
  Look-alike letters other than those above don't match either. Staff can read the submissions, and
  search them for such characters.
- **Thai, Lao, Khmer and Burmese** are split only at spaces and punctuation, so copying in them is
  mostly missed, with no warning. Compare such work by hand.
- **A team that's recorded by mistake** can't be taken back after the scan. Check the names first.

### Hearings

- **A course needs twice `panel_size` panelists, or an appeal waits,** with its findings still upheld.
  An administrator can enroll more at any time.
- **A student can stall a case by not opening its notice.** No mail is sent, and the time to appeal
  runs from the ruling whether or not they have read it. Tell students of both in some other way.
- **`earlier` means a listed assignment, whenever the work was handed in.** If two classes ran side by
  side, ask an instructor of both to compare the submissions' `handed_in_at`.
- **After a late change, a passage is still quoted whole,** and nothing shows which of its unsupplied
  words have stopped counting. Go by its `words` and `stands`. A screener can read the sources' work
  in their own course to see what's still shared.
- **A late change goes by the moment that its save began.** If `appeal_due` passes in the seconds that
  the save takes, an instructor may see a finding that it's setting aside, and then get 404 for the
  case. Look again before acting on a finding. A screener can still see the case.

### Names in a notice or a ballot

- **An inflected, accented or reordered name isn't refused,** such as "Marias" or "MARÍA" for maria, or
  "Diaz, Bo" for bo.diaz. Nor is a part of a name, a name in look-alike letters, a description, or an
  earlier source's course. The student would read those, so write "the other student" or an alias.
- **A student's own name is refused if it has another's in it,** as ann.lee has ann, or could be read
  as another's. So is an ordinary word that's an account's name, such as "don" in "don't". Staff can't
  override that, so reword the text.

### Accounts

- **A password can't be changed or reset,** even if a student's deadlines are running, and an account
  can't be renamed or deleted. Tell people to keep their passwords safe.
- **A role can't be corrected,** even if it was given by mistake. The person needs another account.

### Sizes and times

- **A submission or a material** has up to 10,000 words in 100,000 bytes, and a message, reason or
  explanation up to 4,000 bytes. Upload a longer material in parts.
- **An assignment** has up to 2,000 submissions, so set a larger class several. It takes up to 200
  materials until the scan, and up to 400 in all after it, so put short ones together. A team has up
  to 50 students.
- **A case** keeps its 100 longest passages, and a passage lists its 10 earliest sources. A case with
  the longest reply and ballots keeps 6 MB more in memory.
- **The largest scans need time and memory,** and each one that runs at once needs its own. Have
  clients and proxies wait as long as below, or three times that on a busy machine. If a request
  that's queued gets `try_again`, repeat it.

| With the largest submissions and materials | A scan took | A late change took | The server used |
|-|-|-|-|
| 2,000 submissions, and nearly 400 materials | 13 to 45 s | about as long | up to 3.8 GB |
| 2,000 more on a list, and 1,600 to 1,800 materials | 32 to 116 s | 3 to 10 minutes, for five such assignments | up to 8.7 GB |

## The proofs and tests in detail

The proofs take the server library's store on trust, and say nothing of a request that panics, or of
how long an answer takes. `stet prove --list-claims` prints their exact words.

### Proved of the functions that decide

- **Scans.** A scan reads all the materials and submissions of its assignment and of those it lists,
  and only its own submissions' authors get cases. A word is marked as supplied exactly if it's among
  four in a row from a material that was read, or in a whole shorter line of one. All of a passage lies
  in matches, and each source shares one of them. No source is the student's own work or a teammate's,
  by the teams that the scan is given, if nobody is in two.
- **Late changes.** A fair scan never adds a finding or raises `copied_words`. A word goes on counting
  exactly if it's unsupplied and in a match that the fair scan found. Two cases stay together exactly
  if it found them linked. Once it's saved, a case is shown and takes its steps with what it left.
- **Notices and replies.** A notice loses no passage, and never changes after the first ballot. Once
  it's opened, the student and the panel get exactly its passages, quoted from the student's own work.
  An addition or a reply is taken exactly if the case's stage allows it and it has the right passages.
  No answer is lost. Nobody votes before `reply_due`, unless each standing passage has an answer.
- **Findings.** A ruling has a finding on just the notice's passages. One is upheld exactly if its
  passage stands, most of a full panel voted that it was copied, and no appeal panel's majority
  disagreed. `copied_words` counts each word of those passages that still counts, once.
- **Appeals.** An appeal is taken exactly if it's the first, lists one or more upheld findings once
  each, and comes before `appeal_due`, which never moves. Its panel votes only on those, and never adds
  a finding. No account votes twice on a case.
- **Anonymity.** The access checks give a student no case or submission but their own, and no source's
  name or course. When they ask for a case or try a step of one, the answer doesn't depend on another
  student's stored name, submission, case or reply, or on which assignments are listed. Their own case
  does tell them which words were matched, by how many others, in what order and whether in an earlier
  assignment, and has whatever staff wrote.
- **Aliases and instructors.** Adding to a list of aliases moves none, and gives each new source one
  unused number. The passing of time never takes a case out of the instructors' view.

### Proved of every route

- Only an administrator sets up a course, and a role never changes. Only its instructor sets its work.
- An assignment keeps its policy, and never goes back a phase. After the scan it keeps its rules for
  words and its list, and no team is split. Only scanned ones that the caller teaches are put on a list.
- A student hands in their own work, while the assignment is open. Submissions and materials never
  change, and adding material or a team rewrites no case's record.

### Checked as the server runs, but not proved

- A case begins at the scan, with nothing on its record. Each step is taken by the right person, and
  loses nothing from the record. An opening, a reply, a ballot and an appeal have the server's time.
- Passages don't overlap, and none is added or moved. A word that has stopped counting never counts
  again, a case only moves to a group that's led by one it was with, and no alias is renumbered.
- A fair scan that changes a case records whether its instructors could see it. Only they can cause
  one, unless the change is to the material or teams of a listed assignment.
- A case is shown only if its submission is its student's, and has as many words as were scanned.

### Only tested

Whatever isn't named above is only tested. These matter most:

- **Words.** How a text is split into words and lines, and when two words are the same.
- **Routes.** That each lets the right person through, and saves and sends the proved function's
  answer. That a case's copy of the policy is its assignment's, and that nobody is in two teams.
- **Scans.** Finding every match and link, keeping the longest passages, `found_in`, and the sources'
  order and names. That a scan is always given the recorded teams, and no unlisted assignment's
  material.
- **Late changes.** That each gets its fair scans, and that they reach every case.
- **Hearings.** That a proper ballot is taken, and so that an appeal can be heard.
- **Privacy.** Refusing names in free text, what staff may see, keeping courses apart, and that the
  other routes give nothing away. That each alias is given in order and shown for the right source,
  and that a student gets no `aliases`.
- **Failures.** Simultaneous requests, waiting for a turn, and recovery from a crash.

`stet test --scripts` compares the scan, the fair scan and a case's steps with plain versions, and sends
generated requests to every route. It also runs the scripts in test/, which take the example above and
the largest case through the built server. Those in slow/ take the largest assignments and lists
through it, and are run by hand.
