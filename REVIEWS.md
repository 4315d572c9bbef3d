# Reviews

## 2027-01-09, at cb80c86

**Two bugs found,** and neither changes a score or a rank. This review looked where the one below
didn't, on the built page in Chromium.

- About 7,300 random steps in two tabs that shared drawn exams, with no panic or console error.
- Sorting by each column both ways, searching, and filtering by 22 odd classes. With a class for each
  of 20,000 students, no step took over 5 s.
- Work saved by a build of the first version, and then opened in this one.
- Double taps, correcting by keyboard, where clicks on dots land, long names at five widths, printing
  and high contrast.
- Verdicts on drawn exams with a trap for a key, or many blanks, and classes that differ only by chance.

### Bugs

1. **On a phone, one long name hides everyone's rank and score.** Open this file on a screen 390 or 360
   pixels wide, and go to the rank list.

       Name,Class,Q1,Q2
       Key,,A,B
       VENKATA SAI LAKSHMI NARASIMHA REDDY,East,A,C
       Asha,East,B,B
       Ravi,West,C,C

   It should show ranks 1, 1 and 3, at least after a swipe, as it does with a shorter name. It shows
   only the three names. Swiping slides the other columns along behind them, so no rank, move or score
   can be read, and Columns can't hide the names. The preview of dropping question 1 does the same at
   390, though SPEC.md has it show whose rank changes. Turning the phone sideways brings them back.
2. **Some work that the first version saved no longer opens.** In a build of 56bd031, open this file,
   which repeats the key at its foot, and drop a question. Then load today's page at the same address.

       Name,Class,Q1,Q2
       Key,,A,B
       Asha,East,A,B
       Ravi,East,B,B
       Key,,A,B

   The exam should open with its correction. README.md says that earlier work does "unless everyone in
   it is absent", and so did the owner's ticket at 3ee1416. The page says that the saved work can't be
   read, and shows the made-up exam, with no way to see the corrections. A saved file with no class
   column does the same. Commit cdd0b03 accepted this loss, but the promise came later, and doesn't
   except it. Only those who used that first version are affected.

### For the owner to decide

None of these breaks a stated rule, but each could hurt a user. The worst is first.

1. **A wrong key that fools nine tenths is called "Very easy", and isn't flagged.** Key four questions
   A, where the first should be B, and give 9 sheets BAAA, 45 AABB and 46 ABBB. The nine best all chose
   B and the separation is −0.83, yet question 1 "tells few students apart", and the top says "none
   flagged". It also happened on all three drawn exams of 600 students where only the best avoided the
   trap, at −0.31 to −0.37. Should a clearly negative separation always be flagged?
2. **When the weak leave a question blank, a wrong key reads "Two answers?".** Any option can then lean
   toward the strong, even a wrong one. Key three questions B, A and A, where the first should be A.
   Give 30 sheets AAA, 3 BAA, 2 BBB, 30 -BB and 5 -AA. Question 1 has a separation of −0.29, and the page
   offers "Accept B or A", which keeps full marks for the wrong answer. It did so on all five drawn
   exams of 600 where about three fifths left the question blank.
3. **With many classes, chance alone singles one out.** On a drawn exam of 600, in 20 classes that had
   nothing to do with the answers, 24 of the 144 wrong or blank answers read "Unusually common in" some
   class. Nothing warns of this, and it points at that class's teacher.
4. **In high contrast, a student's sheet doesn't show their answers.** No bubble is filled and only the
   key is ringed, so it looks as if they chose the key each time, even beside a −1. A sheet printed
   without backgrounds loses the fill too, but keeps a red ring on a wrong answer.
5. **A click in the middle of a dot can open another question,** whose number lies over it. It happened
   to three dots on eight drawn papers of 45 or 50 questions, and to none on the made-up exam.

## 2027-01-09, at 8343440

**No bug found.** All of this was tried on the built page, in Chromium.

- 120 drawn files, with 920 previews, corrections, undos and changes of marking, against a model
  written for this review. Counts, separations, verdicts, curves, toppers, classes, other misses, rank
  lists and downloads all agreed, with subjects, absences, ties and reloads.
- Odd files: other encodings and separators, cut short, pasted twice, and just over each limit. Odd
  names, classes and subjects, with accents, Devanagari, commas, markup and formulas.
- Files of nearly 2 MB, from 3,400 students by 300 questions to 130,000 by 2. No step took over 4 s.
- Killing the browser just after a save, full storage, two tabs, replacing an exam, double clicks at
  six window sizes, holding Enter on Undo, and a phone's screen.

### For the owner to decide

None of these breaks a stated rule, but each could hurt a user. The worst is first.

1. **The toppers' line can back a wrong key unanimously.** Toppers go by a score that includes the
   disputed question, so on a short subject the wrong key picks them. Key two questions B and A, where
   the first should be A. Give 50 sheets AA, 10 BA, 10 BC, 15 CC and 15 DC. Question 1 says "it's A
   that strong students choose", and below that "Top 10: 10 chose B." It also happened on all three
   drawn exams of 3,000 students and 12 questions, and on one of three with 30 questions. With 600
   students and 12 questions, no topper on any of three exams had the true answer. The verdict was
   right every time. Should toppers leave the question out, or the line say that they don't?
2. **A question that almost nobody got right can read "Sound".** Under +4 and −1, key three questions
   A, and give 10 sheets -AA, 3 each of BBB, CBB and DBB, and one ABB. Question 1 is "Sound" and nothing
   is flagged, though the one student who got it right is among the weakest. It was the same with 1
   right in 600, at a separation of 0.66. The strong left it blank and the weak lost a mark, and that
   alone makes the separation. Should the rule for "nobody right" cover this too?
3. **A Subject row that starts one column early is accepted.** With four questions,
   `Subject,Physics,Physics,Maths,Maths,` puts question 2 in Maths, so both subjects' scores are
   wrong, with no warning. A key that starts in the class column is refused.
4. **A row that isn't a student is ranked as one.** Below the Key row, a row named "Answer key" took
   rank 1, and a sheet that was pasted twice held two places. Each pushes those below it down a rank.
   An empty "Total" row is counted as absent. Nothing points any of these out.
5. **Full storage is reported only once.** After "Your changes couldn't be saved on this device" is
   dismissed, the next correction brings no warning. A reload loses every unsaved one.
6. **Leaving a whole subject blank loses the student their rank in it.** In a subject where one
   student left everything blank and the other scored −1, the first is "Absent" and the second has
   rank 1. README.md gives this limit, and the same one for a wholly blank sheet.
7. **Two tabs that save at once lose a change silently,** as README.md says. When a script pressed
   Apply in both at the same instant, one of the two was lost in all six tries.
8. **A name such as 007 or a class such as 11-2 is downloaded bare,** as README.md says, so Excel may
   change it. Excel itself wasn't tried.
