# Notes

## Open questions about the spec
- **What if a student never opens their notice?** The spec allows findings only on passages that the
  student "was shown". We take that literally: the time to reply starts when they open the notice,
  and until then no panel can rule. So a student can stall a case by ignoring it. Screeners can see
  such cases, and the provider has to chase the student outside this service.
- **How short can "text supplied by the instructor" be?** Single common words can't all be excused.
  We excuse any four words in a row from the material, and any shorter line of it that appears whole.
- **How does a student hear of a notice or a ruling?** The service sends no mail, so they have to look
  at their cases. The time to appeal runs from the ruling, whether or not they've read it.
- **Should a finding carry a penalty?** The spec names none, so a ruling stops at its findings.

## Rules that must always hold
1. Text that my instructor supplied never counts against me, even if it's uploaded after my case began.
2. A finding against me cites only passages that I was shown and had a chance to answer.
3. No word of mine is counted twice, however many matches overlap it.
4. Working with my permitted team is never held against me.
5. No other student learns my name, my work or my reply from a case.
6. A score never convicts me. Only a majority of a panel can, in my own case, passage by passage.
7. Appealing can't make things worse for me, and nobody who ruled on my case hears the appeal.

## Other rules
- A role can't be corrected, even if it was given by mistake. The person needs another account.
- A student isn't told of a case that's dismissed before a notice is sent, and is never told why one
  was dismissed.
- A ballot stands even if its panelist later leaves the course.
- A student is told the reasons of a panel's majority, but not who sat on it.
- A panelist may sit on several cases in one group, and hear one student's appeal after ruling on
  another's case.
- A student who has left a course can still open, answer and appeal their cases, and read their work.
- A team that wasn't recorded before the scan can't be added. A screener dismisses those cases.
- An account can't be renamed or deleted, and its password can't be changed or reset.
