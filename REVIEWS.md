# Reviews

## 2027-01-07: the whole program, after `answers --brief`

No bug was found.

### What was tried
- A new class of 200. Every doubling was found, and every answer was marked right at `--within 0.0002`,
  both as printed and rounded outward. For 40 of them, `--brief` printed just those rounded answers, in
  75 columns. Marking took under half of the table's time, even with every push chaotic.
- A separate solver with 256 steps per push. It agreed with both ends of all 400 brackets of 100
  students. It was also compared with `ada`'s 3,001 pushes from 0 to 3, which led to question 4.
- Sweeps from 1.04 to 1.1 for four accounts at the corners of the ranges. Each doubles in order.
- Names with wide letters, emoji, accents, case pairs, invisible characters and byte order marks.
- Sheets that were cut short, joined to another, read through a link, or were the program's own output.
  Also a million rows, 200,000 columns, a cell of 20 MB, and 1,000 random sheets. None caused a panic,
  and the large ones took under two seconds.
- The ends of the ranges of a push and a step, odd spellings of numbers, a full or closed output, and
  one core against four.

### For the owner to decide
The program follows its written rules in each of these, but a user could be hurt.

1. **Should a doubling inside a window of chaos be `right`?** `rv176`'s table has `8 -> 16` at
   1.08044-1.08046, and chaos at 1.0815. The answer `1.08327-1.08328` is another doubling, well inside
   chaos. It's `far` by default, but `right` with `--within 0.002`, since the one tolerance also sets
   how far past chaos a bracket may be. Three of the 30 students that were searched have such a bracket.
2. **Should a heading that's nearly a question get a warning?** With `account,1 → 2,chaos` and the row
   `ada,1.072-1.073,1.09`, the column with the arrow is ignored. `ada` scores 1 and not 2, with exit
   code 0 and no warning. The only sign is the missing column. An en dash, as in `4 –> 8`, does the same.
3. **Should a roster's quotes be part of a name?** A spreadsheet saves `Lovelace, Ada` as
   `"Lovelace, Ada"`. The table then gives the answers of another pendulum, with chaos at 1.0780 where
   hers is at 1.0830. `mark` leaves her row out, with a warning.
4. **Should README.md say that narrow windows depend on the step size?** `probe ada 2.065` is chaotic at
   both step sizes, but with 256, 512 or 1,024 steps the motion has period 45. At 2.0755, both find
   period 5, with rates of -0.978 and -0.551, and a diagram shows only the second.
5. **Should invisible characters in an answer be ignored, as they are in a name?** `1.09` followed by a
   zero-width space is `unreadable` for `ada`, and the teacher can't see why.
6. **Should `--csv` clean up names?** The name `=1+1` is written as it is, for a spreadsheet to run as a
   formula. And if two rosters with byte order marks are joined, the second mark stays in its name, so a
   gradebook may not match that student.
