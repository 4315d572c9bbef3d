# Reviews

## 2027-01-09, at 8343440

**No bug found.** All of this was tried on the built page, in Chromium.

- 120 drawn files, with 920 previews, corrections, undos and changes of marking, against a model
  written for this review. Counts, separations, verdicts, curves, toppers, classes, other misses, rank
  lists and downloads all agreed, with subjects, absences, ties and reloads.
- Odd files: other encodings and separators, cut short, pasted twice, and just over each limit. Odd
  names, classes and subjects, with accents, Devanagari, commas, markup and formulas.
- Files of nearly 2 MB, from 3,400 students by 300 questions to 130,000 by 2. No step took over 4 s.
- Killing the browser just after a save, full storage, two tabs, replacing an exam, double clicks at
  six window sizes, holding Enter on Undo, and a phone's screen.

### For the owner to decide

None of these breaks a stated rule, but each could hurt a user. The worst is first.

1. **The toppers' line can back a wrong key unanimously.** Toppers go by a score that includes the
   disputed question, so on a short subject the wrong key picks them. Key two questions B and A, where
   the first should be A. Give 50 sheets AA, 10 BA, 10 BC, 15 CC and 15 DC. Question 1 says "it's A
   that strong students choose", and below that "Top 10: 10 chose B." It also happened on all three
   drawn exams of 3,000 students and 12 questions, and on one of three with 30 questions. With 600
   students and 12 questions, no topper on any of three exams had the true answer. The verdict was
   right every time. Should toppers leave the question out, or the line say that they don't?
2. **A question that almost nobody got right can read "Sound".** Under +4 and −1, key three questions
   A, and give 10 sheets -AA, 3 each of BBB, CBB and DBB, and one ABB. Question 1 is "Sound" and nothing
   is flagged, though the one student who got it right is among the weakest. It was the same with 1
   right in 600, at a separation of 0.66. The strong left it blank and the weak lost a mark, and that
   alone makes the separation. Should the rule for "nobody right" cover this too?
3. **A Subject row that starts one column early is accepted.** With four questions,
   `Subject,Physics,Physics,Maths,Maths,` puts question 2 in Maths, so both subjects' scores are
   wrong, with no warning. A key that starts in the class column is refused.
4. **A row that isn't a student is ranked as one.** Below the Key row, a row named "Answer key" took
   rank 1, and a sheet that was pasted twice held two places. Each pushes those below it down a rank.
   An empty "Total" row is counted as absent. Nothing points any of these out.
5. **Full storage is reported only once.** After "Your changes couldn't be saved on this device" is
   dismissed, the next correction brings no warning. A reload loses every unsaved one.
6. **Leaving a whole subject blank loses the student their rank in it.** In a subject where one
   student left everything blank and the other scored −1, the first is "Absent" and the second has
   rank 1. README.md gives this limit, and the same one for a wholly blank sheet.
7. **Two tabs that save at once lose a change silently,** as README.md says. When a script pressed
   Apply in both at the same instant, one of the two was lost in all six tries.
8. **A name such as 007 or a class such as 11-2 is downloaded bare,** as README.md says, so Excel may
   change it. Excel itself wasn't tried.
