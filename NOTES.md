# Notes

## Rules that must always hold
1. The period that I'm told is the smallest whole number of pushes that repeats within tolerance.
2. My motion is called chaotic only when separation keeps growing at both step sizes.
3. Anything else stays undecided: I'm never given a guess.
4. My account name always gets the same pendulum.
5. Where the answer table says that a period doubles, I find that period at the low end and twice
   that period at the high end.
6. A push gets the same verdict in every command, whatever else was swept with it.
7. The rate that I'm shown for a cycle is taken over a whole number of its cycles.
8. A motion is called repeating only if that same rate is below zero at both step sizes.

## Other rules
- Case, outer spaces, invisible characters and the way an accent is typed don't change an account.
  Any run of spaces inside a name counts as one plain space. A name that looks blank, or has a control
  character or a mark that changes the direction of text, is refused.
- No other spellings are joined, so that nobody's pendulum changes again. `O'Brien` and `O’Brien` are
  two accounts, and so are names with look-alike letters from other alphabets. Case follows Unicode's
  default rules, so the Turkish `İpek` and `ipek` are two, as are `Işık` and `IŞIK`.
- Damping is from 0.495 to 0.505, and the rhythm is from 0.664 to 0.669.
- A push is from 0 to 3, with at most five decimal places. The step sizes can't follow a much
  stronger one.
- `--from` and `--to` go together. Without them, a diagram runs by steps of 0.0005, from 0.022 below
  the first chaotic push to 0.006 above it. That push is looked for from 1.04 to 1.11.
- A diagram's axis fits its own samples, so two diagrams may have different scales. Its points and
  rates come from the run with 128 steps.
- For a run that has settled, both of `probe`'s rate columns show its cycle's rate.
- The two step sizes have to agree on a period, but not on the cycle. So runs that land on mirror
  images of one cycle agree, as at 3 for `ada`, and the motion is repeating.
- `answers` needs no secret, since a student can find all that it shows.
- The answer table doesn't warn of students with the same answers. `student7970` and `student8614`
  share a pendulum, which happens in about one class of 60 in 28,000.
- The answer table keeps the roster's order. A doubling that isn't found is shown as undecided, and so
  are those after it.
- Lines of a roster that look blank are skipped. A roster that's empty, or names an account twice, is
  refused.
- The exit code is 2 for a bad command line or roster, and 3 if the output couldn't be written. A
  reader that goes away, as with `| head`, ends the command quietly with 141.
