# Notes

## Open questions
- The spec doesn't say who may see the answers. The command has no secret, so a student who has it
  can run `answers` too. If that matters, the teacher should hand out diagrams, and not the command.
- The spec doesn't say whether `Ada` and `ada` are one account. Here they are.

## Rules that must always hold
1. The period that I'm told is the smallest whole number of pushes that repeats within tolerance.
2. My motion is called chaotic only when separation keeps growing at both step sizes.
3. Anything else stays undecided: I'm never given a guess.
4. My account name always gets the same pendulum.
5. Where the answer table says that a period doubles, I find that period at the low end and twice
   that period at the high end.
6. A push gets the same verdict in every command, whatever else was swept with it.
