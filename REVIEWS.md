# Reviews

## 2027-01-08, at c5c910d

**No bug was found.** All of this was tried on the built server:

- 1,650 random histories, each compared with a model written for this review. They had lists of
  earlier assignments, late material and teams, additions, ballots, appeals, wrong steps and restarts.
- Strangers and wrong roles, a removed screener, repeated idempotency keys, and paging past cases that
  are hidden. An addition, a ballot, an opening and three late changes were sent together 150 times.
- Odd account names, twelve ways to encode or retype a sentence, and single words of nearly 100,000
  bytes.
- 2,000 Korean submissions of 9,900 words, with as many listed. Four such scans at once took 40 s, and
  late material with five fair scans took 134 s, while other callers waited 1 s at most.
- A kill during late material, which changed nothing. A damaged log and a second server on the same
  data were refused. A log that was cut in its last change lost just that one, and the server said so.

Deadlines weren't run out, since they're proved. Data from older releases wasn't tried.

### For the owner to decide

Each of these follows README.md or NOTES.md, but could hurt someone. The worst are first.

1. **A template with blanks counts as copying.** The material is "The aim was ___ and we used ___ to
   measure the ___ of the ___ in each ___ ." Two students fill in growth, rulers, height, plants and
   pot. Each gets a passage of 18 words with nothing `supplied`, though the instructor wrote 13 of
   them. That's the settled four-word rule, but SPEC.md says that supplied text never counts. Should a
   blank end a line?
2. **The panel can't tell who "Student 1" is, and the student's aliases can change.** Ann shares
   passage 0 with cy, and 1 with bo. Her notice has [1], and she replies "Student 1 copied me",
   meaning bo. Passage 0 is added. The panel sees cy first and then bo, with no aliases. If ann and bo
   then become a late team, her own view calls cy "Student 1", beside that reply. Should aliases be
   fixed for good, and shown to staff?
3. **Work that was handed in later can be called `earlier`.** Ann hands in, and her assignment stays
   open. Bo then hands in the same text in another course, which is scanned first, and ann's
   assignment lists it. Only ann gets a case, and bo's `handed_in` is `earlier`. Two classes that run
   side by side could do this. Should it go by the times?
4. **An addition can stall a case for nothing.** Ann admits passage 0, so the case is at `hearing`. A
   screener adds 1, and late material then covers 1. The case stays `notified`, and hidden from the
   panel, until she chooses to open it, though she has nothing left to answer. This bears on the open
   question in NOTES.md.
5. **A forgotten template can hide real copying for good.** Two essays share 100 template sections of
   14 words, and one copied sentence of 12. The case keeps the 100 longest. Once the template is
   uploaded, it's `void`, with `passages_left_out` 1, and the sentence can never be put in a notice.
6. **A name gets through in an ordinary sentence.** With иван, דוד, maria and bo.diaz in the group,
   notices with "у Ивана", "ודוד", "Marias Text", "MARÍA" and "Diaz, Bo" were all taken. README.md
   warns staff only of first names and descriptions.
7. **A student's own name can be refused.** With ann and ann.lee in a group, "Dear ann.lee" in
   ann.lee's notice gets `names_a_student`. README.md says that her own name is allowed, and also that
   another's whole name isn't.
8. **A blank character hides a whole copy.** With U+3164, the Hangul filler, in place of each space, a
   copied text gets no case. It's ignored as invisible, so the text is one word.
