# Notes

## Rules that must always hold
1. The period that I'm told is the smallest whole number of pushes that repeats within tolerance.
2. My motion is called chaotic only when separation keeps growing at both step sizes.
3. Anything else stays undecided: I'm never given a guess.
4. My account name always gets the same pendulum.
5. Where the answer table, full or brief, says that a period doubles, I find that period at the low
   end and twice that period at the high end.
6. A push gets the same verdict in every command, whatever else was swept with it.
7. The rate that I'm shown for a cycle is taken over a whole number of its cycles.
8. A motion is called repeating only if that same rate is below zero at both step sizes.
9. My answer is right only if `probe` gives each of its pushes the needed verdict on my own pendulum.
10. My marks never depend on a classmate's row.
11. Every bracket and chaotic push in the answer table, full or brief, is marked right, at any
    tolerance.
12. Marking a class takes no longer than its answer table.
13. If no name is wider than nine columns, no line of the brief table is wider than 80.
14. Saving a roster from a spreadsheet, with its names in quotes, changes nobody's answers or marks.
15. An account name that has been accepted keeps its pendulum in later versions.
16. A bracket that begins above my table's chaotic push is never right.

## Other rules
- Case, outer spaces, invisible characters and the way an accent is typed don't change an account.
  Any run of spaces inside a name counts as one plain space. The direction marks U+200E, U+200F and
  U+061C are ignored like other invisible characters, but they alone are left out when a name is shown.
- A name is refused if it has a control character, a line or paragraph separator, or any other
  character that changes the direction of text. The message gives the first, as in `U+202E`, and so
  does the warning for a sheet's row with such a name.
- A name on the command line that looks blank is refused as blank, whatever it's made of. One that
  isn't UTF-8 is refused as that.
- No other spellings are joined, so that nobody's pendulum changes again. `O'Brien` and `O’Brien` are
  two accounts, and so are names with look-alike letters from other alphabets. Case follows Unicode's
  default rules, so the Turkish `İpek` and `ipek` are two, as are `Işık` and `IŞIK`.
- Damping is from 0.495 to 0.505, and the rhythm is from 0.664 to 0.669.
- A push is from 0 to 3, with at most five decimal places. The step sizes can't follow a much
  stronger one.
- `--from` and `--to` go together. Without them, a diagram runs by steps of 0.0005, from 0.022 below
  the first chaotic push to 0.006 above it. That push is looked for from 1.04 to 1.11.
- A diagram's axis fits its own samples, so two diagrams may have different scales. Its points and
  rates come from the run with 128 steps.
- For a run that has settled, both of `probe`'s rate columns show its cycle's rate.
- The two step sizes have to agree on a period, but not on the cycle. So runs that land on mirror
  images of one cycle agree, as at 3 for `ada`, and the motion is repeating.
- The step sizes stay at 64 and 128, though finer ones can find a narrow window that both miss. So
  `probe ada 2.065` is chaotic, where 256 steps would give period 45.
- The table finds chaos by steps of 0.0005, so its push can be late, and the limits for `far` move with
  it. `rw2318` is chaotic at 1.09194, but its table says 1.0940.
- `answers` needs no secret, since a student can find all that it shows.
- The answer table doesn't warn of students with the same answers. `student7970` and `student8614`
  share a pendulum, which happens in about one class of 60 in 28,000.
- The answer table keeps the roster's order. A doubling that isn't found is shown as undecided, and so
  are those after it.
- The brief table rounds a bracket's low end down and its high end up. If the rounded ends don't have
  the two periods, that bracket alone is shown as undecided.
- A long name widens the first column of either table, and is never cut short.
- Lines of a roster that look blank are skipped, and so are quoted cells that do. A roster that's
  empty, or names an account twice, is refused.
- Spaces and invisible characters around a roster's quoted cell are dropped, and so are the name's
  outer spaces inside it. But an invisible character that's refused in a name is refused there too.
  Only one pair of quotes comes off, so `"""ada"""` names the account `"ada"`, with its quotes.
- A sheet's headings are its very first row, so one that begins with a blank row is refused. Invisible
  characters in a heading are ignored, like its spaces.
- A cell or a row is blank if it has only spaces and invisible characters.
- A sheet is refused if it has a stray quote, a line that ends in CR alone, a row that isn't blank
  with more or fewer cells than the headings, no `account`, no question, or one of those twice.
- A student's last row replaces all of their earlier ones, even where its cells are blank.
- Each ignored column's warning gives its number, from 1, and its heading as it's written, on one line.
  These come before the warnings about rows. A sheet that's refused gets no warnings, and none changes
  the exit code.
- Rows are numbered as a spreadsheet shows them, so a line break inside a cell doesn't count.
- An answer's push is read as `probe` reads it, so `+1.09` and `1.090000` are both 1.09. One with an
  exponent, a sixth decimal place that isn't 0, or a value above 3 is `unreadable`.
- "right for grace" compares pushes by value, not by spelling. It's never added to a `chaos` answer.
- `--csv` writes each name as the roster has it, less a quoted cell's quotes and any direction marks,
  even one that a spreadsheet would take for a formula. A name is quoted only if it has a comma or a
  quote, or begins with a byte order mark.
- The exit code is 2 for a bad command line, roster or sheet, and 3 if the output couldn't be written.
  A reader that goes away, as with `| head`, ends the command quietly with 141.
