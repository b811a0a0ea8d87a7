# Notes

## Rules that must always hold
These are in a student's words.

1. Text that was supplied for my assignment, or for one that it lists, never counts against me, even
   if it's uploaded after my case began. Nor does any other word count, and nobody is given as my
   source or grouped with me, only because we both used that text. This reaches the 400 materials
   that an assignment takes, and not a 401st.
2. Working with my permitted team is never held against me, even if the team is recorded after my case
   began. An earlier submission is never my source if it's mine, or if its author is my teammate now
   or was for that work.
3. No word of mine is counted twice, however many matches overlap it.
4. Neither late material nor a late team ever adds to the words or the findings against me.
5. A later assignment never starts or changes a case about my earlier work.
6. Nothing is ever taken out of my notice, and only a screener adds to it. Once a panelist has voted
   on my case, the notice never changes.
7. A finding against me cites only passages that I was shown and had a chance to answer.
8. A score never convicts me. Only a majority of a panel can, in my own case, passage by passage.
9. Appealing can't make things worse for me, and nobody who ruled on my case hears the appeal.
10. No other student learns my name, my course, my work or my reply from a case.
11. An alias in my case always means the same submission, and only staff are told whose.
12. An instructor who could see a finding against me can also see that it was set aside. No other case
    of mine is shown to them. A late change goes by what they could see at the moment that its save
    began.

## Other rules
- A student isn't told of a case that's dismissed before a notice is sent, and is never told why one
  was dismissed.
- A notice that's added to keeps its `sent_at`, and the case doesn't record who added to it, or when.
- A student has to open a notice that was added to, even if the added passages no longer stand.
- A ballot stands even if its panelist later leaves the course.
- A student is told the reasons of a panel's majority, but not who sat on it.
- A panelist may sit on several cases in one group, and hear one student's appeal after ruling on
  another's case.
- A student who has left a course can still open, answer and appeal their cases, and read their work.
- Cases that got late material under an older release go by the fair scan once their assignment next
  gets some, whatever its text, or a late team that brings someone new together.
- A case that left its instructors' view under an older release stays hidden from them.
- A case that an older release saved starts from the aliases that it showed at the upgrade, so a reply
  from before an older late change may have meant someone else.
- In an assignment that was scanned with the first rules for words, a question that was pasted with
  radicals, subscripts or separate voicing marks has to be uploaded in that form too. So does one with
  look-alike letters under the first rules or the second, and one with Turkish capitals under any of
  the first three.
- An assignment that was scanned before blanks ended a line gets that rule at its next fair scan.
- A list takes one of an earlier assignment's four places as soon as it's accepted, and keeps it for
  good once its own assignment is scanned.
