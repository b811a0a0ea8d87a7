# Reviews

## 2027-01-08, at c5c910d

**No bug was found.** All of this was tried on the built server:

- 1,650 random histories, each compared with a model written for this review. They had lists of
  earlier assignments, late material and teams, additions, ballots, appeals, wrong steps and restarts.
- Strangers and wrong roles, a removed screener, repeated idempotency keys, and paging past cases that
  are hidden. An addition, a ballot, an opening and three late changes were sent together 150 times.
- Odd account names, twelve ways to encode or retype a sentence, and single words of nearly 100,000
  bytes.
- 2,000 Korean submissions of 9,900 words, with as many listed. Four such scans at once took 40 s, and
  late material with five fair scans took 134 s, while other callers waited 1 s at most.
- A kill during late material, which changed nothing. A damaged log and a second server on the same
  data were refused. A log that was cut in its last change lost just that one, and the server said so.

Deadlines weren't run out, since they're proved. Data from older releases wasn't tried.

### For the owner to decide

Each of these follows README.md or NOTES.md, but could hurt someone. The worst are first.

1. **A template with blanks counts as copying.** The material is "The aim was ___ and we used ___ to
   measure the ___ of the ___ in each ___ ." Two students fill in growth, rulers, height, plants and
   pot. Each gets a passage of 18 words with nothing `supplied`, though the instructor wrote 13 of
   them. That's the settled four-word rule, but SPEC.md says that supplied text never counts. Should a
   blank end a line?
2. **The panel can't tell who "Student 1" is, and the student's aliases can change.** Ann shares
   passage 0 with cy, and 1 with bo. Her notice has [1], and she replies "Student 1 copied me",
   meaning bo. Passage 0 is added. The panel sees cy first and then bo, with no aliases. If ann and bo
   then become a late team, her own view calls cy "Student 1", beside that reply. Should aliases be
   fixed for good, and shown to staff?
3. **Work that was handed in later can be called `earlier`.** Ann hands in, and her assignment stays
   open. Bo then hands in the same text in another course, which is scanned first, and ann's
   assignment lists it. Only ann gets a case, and bo's `handed_in` is `earlier`. Two classes that run
   side by side could do this. Should it go by the times?
4. **An addition can stall a case for nothing.** Ann admits passage 0, so the case is at `hearing`. A
   screener adds 1, and late material then covers 1. The case stays `notified`, and hidden from the
   panel, until she chooses to open it, though she has nothing left to answer. This bears on the open
   question in NOTES.md.
5. **A forgotten template can hide real copying for good.** Two essays share 100 template sections of
   14 words, and one copied sentence of 12. The case keeps the 100 longest. Once the template is
   uploaded, it's `void`, with `passages_left_out` 1, and the sentence can never be put in a notice.
6. **A name gets through in an ordinary sentence.** With иван, דוד, maria and bo.diaz in the group,
   notices with "у Ивана", "ודוד", "Marias Text", "MARÍA" and "Diaz, Bo" were all taken. README.md
   warns staff only of first names and descriptions.
7. **A student's own name can be refused.** With ann and ann.lee in a group, "Dear ann.lee" in
   ann.lee's notice gets `names_a_student`. README.md says that her own name is allowed, and also that
   another's whole name isn't.
8. **A blank character hides a whole copy.** With U+3164, the Hangul filler, in place of each space, a
   copied text gets no case. It's ignored as invisible, so the text is one word.

## 2027-01-08, at 7614dea

This looked where the review above didn't. **It found two bugs,** both seen on the built server.

### Bugs

1. **A Turkish question in capitals counts as copying.**
   - Input: `panel_size` is 1, and the material is "BİTKİLERİN IŞIK ENERJİSİNİ NASIL KULLANDIĞINI
     KENDİ CÜMLELERİNİZLE KISACA AÇIKLAYINIZ." Ann and bo each hand in that question in ordinary case:
     "Bitkilerin ışık enerjisini nasıl kullandığını kendi cümlelerinizle kısaca açıklayınız."
   - The right answer is no case. SPEC.md says that supplied text never counts, and README.md that
     words are compared without case. In Turkish, İ is the capital of i, and I of ı.
   - Each got a passage of 9 words with nothing `supplied`, and a ballot gave ann `copied_words` 9.
     Uploading the material after the ruling left it at 9 too. The same happens if only the students
     use capitals. And with no material, a copy of that sentence in capitals gets no case.
2. **A Turkish name gets through if it's written with its capital.**
   - Input: ann and ipek hand in the same sentence. Ann's notice, and then a vote's reason, say
     "İpek ile aynı." ("The same as İpek.") Or the account is ırmak, and they say "Irmak ile aynı."
   - The right answer is 400 `names_a_student`, as a notice gets for "ipek ile aynı." It's the whole
     account name, written as any name is, and by NOTES.md's rule 5 ann mustn't learn it.
   - Both were taken, and ann read the name in her notice and in her ruling. Note that `/join` also
     takes ipek and İpek as two accounts.

### What else was tried

- Data from six older releases, 436472e to b80301f, each killed after random steps and late material
  in 25 assignments. All 5,224 views were the same after the upgrade. The cases then took additions,
  ballots, appeals and late changes, and a new scan listed four of the assignments. The last of those
  releases refused to start on the new data.
- Deadlines, in a scenario test: a minute either side of them, across a power failure, and after an
  addition to an overdue case. A full disk refused an addition, an appeal and late changes.
- 100 scans at once, of 200 submissions each, and then 100 late materials, which took 4 s each time.
  A list over the course's 22,000 cases took 0.1 s. In a group of 2,000 Korean names, 420 of the
  longest ballots were sent 60 at a time, and all were taken.
- A scan whose instructor was removed, which saved nothing, and one during SIGTERM, which finished.
  Late material whose caller hung up was saved, as were 1,186 notices that were sent meanwhile. With
  too little memory, scans failed and saved nothing, and the server stayed up.
- Questions in capitals in seven other languages, malformed bodies, huge ids and made-up cursors.

Setting the clock back wasn't tried.

### For the owner to decide

Each of these follows README.md or NOTES.md, but could hurt someone. The worst are first.

1. **A worksheet's numbers or right answers count as copying.** Eight questions are uploaded without
   their numbers, as pasting a numbered list may leave them. Two students keep the numbered list, and
   write different answers below it. Once the questions are taken out, "1 2 3 4 5 6 7 8" is a match,
   and a ballot gave `copied_words` 8. The same eight one-letter answers, each after its question,
   make a passage too. Should a match need some of its words side by side?
2. **The instructor isn't told that a finding was set aside.** Ivy sees a `final` case, and may act on
   it. Another instructor then adds material to a listed assignment, and the case is `void`. It drops
   out of her list, and she gets 404 for it. Should she still see a case that she once could?
3. **An appeal can wait for ever.** With the default panel of three, and five panelists, two vote to
   overturn and nobody else may vote. The finding stays `upheld`. Only the administrator can add a
   panelist, and they can't see cases. Should README.md ask for twice `panel_size`, or a route warn?
4. **A question counts as copying if it's typed in another usual way.** Each of these left all of a
   short question in a passage, with nothing `supplied`: Greek capitals, which drop their accents;
   Persian ی and ک typed as Arabic ي and ك; Romanian ș and ț as ş and ţ; x² as x2; ´ for an
   apostrophe; and a PDF's words that are hyphenated at the ends of lines. The owner has ruled out
   more look-alikes. Should README.md tell instructors to upload those forms too?
5. **A list of key words hides real copying for good.** A material has pigment, red, blue, light and
   reflects, one on each line. A word-for-word copy of "Their pigment soaks up red and blue light and
   reflects the rest." then gets no case. As late material, the list voided an upheld finding, and it
   can't be taken back.
6. **Copying in Thai is missed,** as README.md warns. Two identical answers of three long clauses got
   no case, and the scan gave no sign that it couldn't read them.
