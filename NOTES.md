# Notes

## Open questions about the spec
1. **Should a refused name be found in look-alike letters too?** It isn't, because accounts are told
   apart as before. So staff can write "coco" to a student whose source is the Cyrillic "сосо".
2. **Should there be a way to take back a late team?** One that's recorded by mistake sets findings
   aside for good, since a team can't be split and a word that has stopped counting never counts again.

The owner has settled these:
- No panel rules until the student has opened the notice, so a student can stall a case by ignoring it.
- Supplied text is four words in a row from the material, or a whole shorter line of it.
- No mail is sent. The time to appeal runs from the ruling, whether or not the student has read it.
- A finding carries no penalty.
- No password is reset, even if a student's deadlines are running.
- The instructor and the panel see the sources' names.
- Three rules may stay checked or tested: each step is taken by the right person, a case begins blank,
  and nobody is in two teams.
- Different assignments may be scanned at once.
- Staff can't override a refused name, even if it's an ordinary word such as "don" or "the".
- Matching covers no more look-alikes or scripts than README.md lists.
- A scanned assignment takes 400 materials in all, so rule 1 doesn't reach a 401st.

## Rules that must always hold
1. Text that my instructor supplied never counts against me, even if it's uploaded after my case began.
2. A finding against me cites only passages that I was shown and had a chance to answer.
3. No word of mine is counted twice, however many matches overlap it.
4. Working with my permitted team is never held against me, even if the team is recorded after my case
   began.
5. No other student learns my name, my work or my reply from a case.
6. A score never convicts me. Only a majority of a panel can, in my own case, passage by passage.
7. Appealing can't make things worse for me, and nobody who ruled on my case hears the appeal.
8. No word counts against me, and nobody is given as my source or grouped with me, only because we
   both used the instructor's text, whenever it was uploaded.
9. Neither late material nor a late team ever adds to the words or the findings against me.

## Other rules
- A role can't be corrected, even if it was given by mistake. The person needs another account.
- A student isn't told of a case that's dismissed before a notice is sent, and is never told why one
  was dismissed.
- A ballot stands even if its panelist later leaves the course.
- A student is told the reasons of a panel's majority, but not who sat on it.
- A panelist may sit on several cases in one group, and hear one student's appeal after ruling on
  another's case.
- A student who has left a course can still open, answer and appeal their cases, and read their work.
- Cases that got late material under an older release go by the fair scan once their assignment next
  gets some, whatever its text, or a late team that brings someone new together.
- An assignment that was scanned with the first rules for words keeps them. There, a question that was
  pasted with radicals, subscripts or separate voicing marks has to be uploaded in that form too. So
  does one with look-alike letters, if it was scanned with the first rules or the second.
- An account can't be renamed or deleted, and its password can't be changed.
