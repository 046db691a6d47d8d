# Reviews

The owner has answered all eight of the questions below. README.md and NOTES.md say what holds now.

## 2027-01-07: the whole program, after `answers --brief`

No bug was found.

### What was tried
- A new class of 200. Every doubling was found, and every answer was marked right at `--within 0.0002`,
  both as printed and rounded outward. For 40 of them, `--brief` printed just those rounded answers, in
  75 columns. Marking took under half of the table's time, even with every push chaotic.
- A separate solver with 256 steps per push. It agreed with both ends of all 400 brackets of 100
  students. It was also compared with `ada`'s 3,001 pushes from 0 to 3, which led to question 4.
- Sweeps from 1.04 to 1.1 for four accounts at the corners of the ranges. Each doubles in order.
- Names with wide letters, emoji, accents, case pairs, invisible characters and byte order marks.
- Sheets that were cut short, joined to another, read through a link, or were the program's own output.
  Also a million rows, 200,000 columns, a cell of 20 MB, and 1,000 random sheets. None caused a panic,
  and the large ones took under two seconds.
- The ends of the ranges of a push and a step, odd spellings of numbers, a full or closed output, and
  one core against four.

### For the owner to decide
The program follows its written rules in each of these, but a user could be hurt.

1. **Should a doubling inside a window of chaos be `right`?** `rv176`'s table has `8 -> 16` at
   1.08044-1.08046, and chaos at 1.0815. The answer `1.08327-1.08328` is another doubling, well inside
   chaos. It's `far` by default, but `right` with `--within 0.002`, since the one tolerance also sets
   how far past chaos a bracket may be. Three of the 30 students that were searched have such a bracket.
2. **Should a heading that's nearly a question get a warning?** With `account,1 → 2,chaos` and the row
   `ada,1.072-1.073,1.09`, the column with the arrow is ignored. `ada` scores 1 and not 2, with exit
   code 0 and no warning. The only sign is the missing column. An en dash, as in `4 –> 8`, does the same.
3. **Should a roster's quotes be part of a name?** A spreadsheet saves `Lovelace, Ada` as
   `"Lovelace, Ada"`. The table then gives the answers of another pendulum, with chaos at 1.0780 where
   hers is at 1.0830. `mark` leaves her row out, with a warning.
4. **Should README.md say that narrow windows depend on the step size?** `probe ada 2.065` is chaotic at
   both step sizes, but with 256, 512 or 1,024 steps the motion has period 45. At 2.0755, both find
   period 5, with rates of -0.978 and -0.551, and a diagram shows only the second.
5. **Should invisible characters in an answer be ignored, as they are in a name?** `1.09` followed by a
   zero-width space is `unreadable` for `ada`, and the teacher can't see why.
6. **Should `--csv` clean up names?** The name `=1+1` is written as it is, for a spreadsheet to run as a
   formula. And if two rosters with byte order marks are joined, the second mark stays in its name, so a
   gradebook may not match that student.

## 2027-01-07: a second review, where the first didn't look

No bug was found.

### What was tried
- A search for an unlucky student, with a separate model of both tables for 4,000 new names. Every
  doubling and chaotic push was found, no full bracket was wider than 0.00009, and no brief one was lost
  or wider than 0.0002. The five names with the latest chaos were then run through the program, which
  led to question 1.
- The same model around each doubling of ten pendulums, by steps of 0.000001. Period 16 always lasted
  at least 0.00012, which leaves room for the brief table's rounding.
- `mark` against a separate marker, on 80 generated sheets that it should accept. They had shuffled
  columns, quotes, line breaks in cells, blank and repeated rows, strangers, classmates' answers, and
  pushes on each side of `far` and `wide`. All 960 marks agreed, as did the scores and the row numbers.
- The rates of six students at 1,501 pushes from 0 to 3. No cycle's rate was more than 0.013 below the
  least that the damping allows, which is within README.md's 0.02. No rate had the wrong sign.
- The released program against the built one, which gave the same table and diagram. Also diagrams at
  the narrowest width, of a pendulum at rest and of one that goes over the top.
- Repeated, shortened and swapped arguments, and names such as `help`, `-` and `007`. Rosters in UTF-16
  or with CR alone, a folder for a roster, a closed standard input, and files that arrive slowly.
- 50,000 warnings through a slow pipe, of which none was lost. Also a full or closed standard error,
  and terminal escapes in a stranger's name.

### For the owner to decide
The program follows its written rules in both of these, but a user could be hurt.

1. **Should the table's `chaos` be found by finer steps?** `rw2318` is chaotic at 1.09194, but the table
   says 1.0940, since the four steps of 0.0005 in between all happen to be undecided. The full table's
   legend warns of this, but the brief table has none. It also moves the limit for `far`. The answer
   1.095 is `right` for `rw2318`, though it's 0.003 past the start of chaos, while 1.0881 is `far` for
   `emmy175`, and only 0.0013 past it. In the model, about one student in ten has the table's push
   0.001 or more past their last doubling, though chaos begins about 0.0002 past it.
2. **Should a mark of text direction be ignored in a name, as other invisible characters are?** Text
   that's pasted from a Hebrew or Arabic page often has one. If a sheet has `ada,1.08`, and then `ada`
   with U+200E after it and the answer 1.09, the second row is left out with a warning, and she's marked
   `wrong` on the first. In a roster, that name gets the whole roster refused for "a tab or another
   control character", which the teacher can't see.
