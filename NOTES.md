# Notes

## Rules that must always hold
1. The period that I'm told is the smallest whole number of pushes that repeats within tolerance.
2. My motion is called chaotic only when separation keeps growing at both step sizes.
3. Anything else stays undecided: I'm never given a guess.
4. Once my account name has been accepted, it always gets the same pendulum, even in later versions.
5. Where the answer table, full or brief, says that a period doubles, I find that period at the low
   end and twice that period at the high end.
6. A push gets the same verdict in every command, whatever else was swept with it.
7. The rate that I'm shown for a cycle is taken over a whole number of its cycles, and a motion is
   called repeating only if that rate is below zero at both step sizes.
8. My answer is right only if `probe` gives each of its pushes the needed verdict on my own pendulum,
   and never if it's a bracket that begins above my table's chaotic push.
9. My marks never depend on a classmate's row.
10. Every bracket and chaotic push in the answer table, full or brief, is marked right, at any
    tolerance.
11. Marking a class takes no longer than its answer table.
12. If no name is wider than nine columns, no line of the brief table is wider than 80.
13. Saving a roster from a spreadsheet, with its names in quotes, changes nobody's answers or marks.

## Other rules

### Names and invisible characters
- Invisible characters are ignored in a name, around a roster's quoted cell, in a heading and in an
  answer. Anything that has only those and spaces is blank. Only the direction marks U+200E, U+200F and
  U+061C are also left out when a name is shown.
- But a name that isn't blank is refused if it has a control character, a line or paragraph separator,
  or any other character that changes the direction of text. An invisible one is refused around a
  roster's quotes too. The message gives the first, as in `U+202E`, and so does the warning for a
  sheet's row with such a name.
- A name on the command line is also refused if it's blank or isn't UTF-8, and the message says which.
- Case, outer spaces and the way an accent is typed don't change an account, and any run of spaces
  inside a name counts as one. No other spellings are joined. So `O'Brien` and `O’Brien` are two
  accounts, as are names with look-alike letters from other alphabets. Case follows Unicode's default
  rules, so the Turkish `İpek` and `ipek` are two, as are `Işık` and `IŞIK`.

### Pendulums, probes and diagrams
- Damping is from 0.495 to 0.505, and the rhythm is from 0.664 to 0.669.
- A push is from 0 to 3, with at most five decimal places. The step sizes can't follow a much
  stronger one.
- The two step sizes have to agree on a period, but not on the cycle. So runs that land on mirror
  images of one cycle agree, as at 3 for `ada`, and the motion is repeating.
- For a run that has settled, both of `probe`'s rate columns show its cycle's rate.
- `--from` and `--to` go together. Without them, a diagram runs by steps of 0.0005, from 0.022 below
  the answer table's chaotic push to 0.006 above it.
- A diagram's axis fits its own samples, so two diagrams may have different scales. Its points and
  rates come from the run with 128 steps.

### Rosters and the answer table
- A roster's blank lines and blank quoted cells are skipped. One that's empty, or names an account
  twice, is refused.
- Spaces around a roster's quoted cell are dropped, and so are the name's outer spaces inside it. Only
  one pair of quotes comes off, so `"""ada"""` names the account `"ada"`, with its quotes.
- A doubling that isn't found is shown as undecided, and so are those after it. A bracket that can't be
  rounded for the brief table doesn't affect the others.
- A long name widens the first column of either table, and is never cut short.

### Sheets and marks
- A sheet's headings are its very first row, so one that begins with a blank row is refused. So is one
  with a stray quote, a line that ends in CR alone, a row that isn't blank with more or fewer cells than
  the headings, no `account`, no question, or one of those twice.
- A student's last row replaces all of their earlier ones, even where its cells are blank.
- Each ignored column's warning gives its number, from 1, and its heading as it's written, on one line.
  These come before the warnings about rows. A sheet that's refused gets no warnings, and none changes
  the exit code.
- Rows are numbered as a spreadsheet shows them, so a line break inside a cell doesn't count.
- In an answer, `+1.09` and `1.090000` are both 1.09. A push with a sixth decimal place that isn't 0, or
  a value above 3, is `unreadable`.
- "right for grace" compares pushes by value, not by spelling. It's never added to a `chaos` answer.
- `--csv` writes each name as the roster has it, less a quoted cell's quotes and any direction marks,
  even one that a spreadsheet would take for a formula. A name is quoted only if it has a comma or a
  quote, or begins with a byte order mark.

### Exit codes
- The exit code is 2 for a bad command line, roster or sheet, and 3 if the output couldn't be written.
  A reader that goes away, as with `| head`, ends the command quietly with 141.
