# Notes

## Open questions about the spec
1. **What if `appeal_due` passes while a late change is being saved?** The change goes by the moment
   that its save began, so a case that it clears then counts as never seen by the instructors. One who
   looked between the deadline and the end of that save, which takes seconds at most, would see the
   finding and then lose the case, against rule 15. Closing that gap means either making instructors'
   reads wait for writes, or showing them some cases that they never could see.

The owner has settled these:
- No panel rules until the student has opened the notice, so a student can stall a case by ignoring it.
- Supplied text is four words in a row from the material, or a whole shorter line of it.
- No mail is sent. The time to appeal runs from the ruling, whether or not the student has read it.
- A finding carries no penalty.
- No password is reset, even if a student's deadlines are running.
- The instructor and the panel see the sources' names.
- Three rules may stay checked or tested: each step is taken by the right person, a case begins blank,
  and nobody is in two teams.
- Different assignments may be scanned at once.
- Staff can't override a refused name, even if it's an ordinary word such as "don" or "the".
- Matching covers no more look-alikes or scripts than README.md lists.
- A scanned assignment takes 400 materials in all, so rule 1 doesn't reach a 401st.
- Refused names aren't sought in look-alike letters.
- A late team can't be taken back.
- An earlier source's course isn't refused in a notice or a ballot. Staff have to leave it out.
- Only a person's role in the case's own course decides what they may see and do there.
- An addition to an opened notice sends the case back to `notified`, so it delays the hearing.
- The gaps in REVIEWS.md stay as built, apart from a template's blanks, aliases, and what an
  instructor sees of a finding that's set aside.

## Rules that must always hold
1. Text that my instructor supplied never counts against me, even if it's uploaded after my case began.
2. A finding against me cites only passages that I was shown and had a chance to answer.
3. No word of mine is counted twice, however many matches overlap it.
4. Working with my permitted team is never held against me, even if the team is recorded after my case
   began.
5. No other student learns my name, my work or my reply from a case.
6. A score never convicts me. Only a majority of a panel can, in my own case, passage by passage.
7. Appealing can't make things worse for me, and nobody who ruled on my case hears the appeal.
8. No word counts against me, and nobody is given as my source or grouped with me, only because we
   both used the instructor's text, whenever it was uploaded.
9. Neither late material nor a late team ever adds to the words or the findings against me.
10. An earlier submission is never my source if it's mine, or if its author is my teammate now or was
    for that work.
11. Text that was supplied for a listed assignment never counts against me, whenever it was uploaded.
12. A later assignment never starts or changes a case about my earlier work, and no other student
    learns my name or my course from a case.
13. Nothing is ever taken out of my notice, and only a screener adds to it.
14. Once a panelist has voted on my case, its notice never changes.
15. An instructor who could see a finding against me can also see that it was set aside. No other case
    of mine is shown to them.
16. An alias in my case always means the same submission, and only staff are told whose.

## Other rules
- A role can't be corrected, even if it was given by mistake. The person needs another account.
- A student isn't told of a case that's dismissed before a notice is sent, and is never told why one
  was dismissed.
- A notice that's added to keeps its `sent_at`, and the case doesn't record who added to it, or when.
- A student has to open a notice that was added to, even if the added passages no longer stand.
- A ballot stands even if its panelist later leaves the course.
- A student is told the reasons of a panel's majority, but not who sat on it.
- A panelist may sit on several cases in one group, and hear one student's appeal after ruling on
  another's case.
- A student who has left a course can still open, answer and appeal their cases, and read their work.
- Cases that got late material under an older release go by the fair scan once their assignment next
  gets some, whatever its text, or a late team that brings someone new together.
- A case that left its instructors' view under an older release stays hidden from them.
- A case that an older release saved starts from the aliases that it showed at the upgrade, so a reply
  from before an older late change may have meant someone else.
- An assignment that was scanned with the first rules for words keeps them. There, a question that was
  pasted with radicals, subscripts or separate voicing marks has to be uploaded in that form too. So
  does one with look-alike letters, if it was scanned with the first rules or the second, and one with
  Turkish capitals, if it was scanned with any of the first three.
- An assignment that was scanned before blanks ended a line gets that rule at its next fair scan.
- A list of earlier assignments that has several faults gets the first of 404, `not_scanned`,
  `scanned`, `listed_twice` and `full`.
- A list takes one of an earlier assignment's four places as soon as it's accepted, and keeps it for
  good once its own assignment is scanned.
- An account can't be renamed or deleted, and its password can't be changed.
