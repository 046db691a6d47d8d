# Road to Chaos Lab

`chaoslab` sweeps the push on a damped, driven pendulum, and classifies each motion as repeating,
chaotic or undecided. Each account name seeds its own damping and rhythm in

    angle'' + damping angle' + sin(angle) = push cos(rhythm t)

## Running it

Build it with `stet release -o out/chaoslab`. Then:

    out/chaoslab pendulum ada                         # a student's equation
    out/chaoslab diagram ada                          # their branching diagram
    out/chaoslab diagram ada --from 1.087 --to 1.09   # a closer look
    out/chaoslab probe ada 1.0886                     # the evidence at one push
    printf 'ada\ngrace\n' | out/chaoslab answers -    # the teacher's table
    out/chaoslab answers roster.txt --brief           # just its answers, to fit a page
    out/chaoslab mark roster.txt sheet.csv            # the class's marks

`answers` gives four period doublings for each student, and their first chaotic push. It takes about
two seconds a student on four cores.

A roster has one column and no heading: just an account name on each line. A line that's one whole
quoted cell, as a spreadsheet saves `"Lovelace, Ada"`, names what's inside the quotes, where `""`
stands for one quote. Any other line, such as `"Doc" Brown` or `ada,1`, is one name as it stands, and
so is a name on the command line.

`--brief` prints only those answers, to four decimal places. It fits 80 columns if no name is wider
than nine:

    account  1 -> 2         2 -> 4         4 -> 8         8 -> 16        chaos
    ada      1.0723-1.0725  1.0854-1.0855  1.0882-1.0883  1.0888-1.0889  1.0900

A bracket is rounded outward, since the pushes inside it are undecided. So ada's `1.07239-1.07246`
begins at 1.0723, and not at the nearer 1.0724. The rounded ends are probed again, and if they don't
have the two periods, the bracket is shown as `undecided`.

This is `out/chaoslab diagram ada --step 0.002`:

             angle after a push (rad)
             -0.826                -0.433                 -0.040
    push     +------------------------+------------------------+  motion       rate
    1.06800                                        o              period 1   -0.170
    1.07000                                         o             period 1   -0.090
    1.07200                                         o             period 1   -0.016
    1.07400                                     o       o         period 2   -0.126
    1.07600                                   o          o        period 2   -0.362
    1.07800                                 o             o       period 2   -0.845
    1.08000                                o               o      period 2   -1.053
    1.08200                              o                 o      period 2   -0.414
    1.08400                             o                   o     period 2   -0.137
    1.08600                         o     o                 oo    period 4   -0.113
    1.08800                      o           o             o o    period 4   -0.053
    1.09000                  ::#:.::::#.::. .::.:::       :####   chaotic    +0.185
    1.09200              #.:.::...:....::. .......:::.:::######   chaotic    +0.310
    1.09400        oo                      oo        oo     o  o  period 10  -0.004
    1.09600  :..:... ............... .....  ... #.##:.::..:#####  chaotic    +0.445

## Marking a class

`mark ROSTER SHEET` takes the same roster as `answers`, and a spreadsheet saved as UTF-8 CSV. One of
the two may be `-`. The sheet's first row has the heading `account`, and whichever questions were
set, out of `1 -> 2`, `2 -> 4`, `4 -> 8`, `8 -> 16` and `chaos`. Their order, case and spaces don't
matter, and `→`, `–>` and `—>` count as `->`. Any other column is ignored, with a warning unless its
heading is blank. Only a student's last row counts, and a row that names nobody on the roster is left
out with a warning.

A doubling's answer is a bracket: two different pushes, the weaker first, joined by a hyphen or an en
dash. `1 -> 2` needs period 1 at the first and period 2 at the second, and so on. `chaos` needs one
chaotic push. Invisible characters are ignored anywhere in an answer. With `ada`, `grace` and `alan` on
the roster, this sheet

    account,2 -> 4,chaos
    grace,1.08544-1.08547,1.09
    ada,1.08544-1.08547,1.0892

gets these marks:

    account  2 -> 4  chaos  score
    ada      right   right  2
    grace    wrong   wrong  0
    alan     blank   blank  0

    grace, 2 -> 4, wrong: 1.08544 is period 2, 1.08547 is period 2; right for ada
    grace, chaos, wrong: 1.09000 is period 2

An answer gets the first of these that applies, and the score counts those that are `right`.

1. `blank`: the cell is blank, or the student has no row.
2. `unreadable`: it isn't in the form above. Pushes are written as for `probe`, but with no exponent.
3. `wrong`: a push has a decided verdict other than the one needed.
4. `far`: a push is below 1.04, or more than the tolerance above the answer table's chaotic push. A
   bracket is also `far` if its weaker push is above that push at all. If the table has none, 1.11
   stands in for it.
5. `wide`: the bracket's ends are more than the tolerance apart.
6. `undecided`: a push is undecided.
7. `right`.

The tolerance is 0.001, and `--within` sets it to anything from 0.0002 to 0.01. "right for ada" names
the first classmate who was right with the very pushes of a wrong bracket. `--csv` prints only the
table, as CSV for a gradebook.

## How a motion is judged

Each push is simulated twice by the Runge-Kutta method, with 64 and with 128 steps per push, from
angle 0 and speed 1.9. The angle and speed are sampled once per push, in stretches of 256 pushes. The
first stretch is discarded, and so are later ones until the motion settles or 24 have passed. A twin
pendulum, put back 1e-8 away after each push, measures how quickly nearby starts separate.

The rate of a run that settles is the mean over the latest whole cycles of its last stretch, as many
as fit. For period 5, that's the last 255 pushes. Each step size goes by its own period, even if the
two disagree. A run that doesn't settle has a rate for each of its last 8 stretches, and shows their
mean. The steadiest cycles, with rates near -2.4, can be off by about 0.02 even over whole cycles.

- **Repeating:** both runs settle on the same period. That's the smallest number of pushes, up to 64,
  for which every sample of the last stretch is within 1e-6 of its counterpart in the first cycle.
  The cycle's rate also has to be below zero, and no shorter cycle may fit within 1e-3.
- **Chaotic:** neither run repeats, and in both, separation grows at a rate above 0.01 per push in
  each of the last 8 stretches. A run has 6,144 pushes at most, and chaos that would die out later
  still counts.
- **Undecided:** anything else, such as a push very near a doubling, or step sizes that disagree.

## What's proved, and what's tested

The proofs cover what the program decides from the simulation's numbers, as long as it doesn't crash.
The simulation itself, reading the input and printing the results are only tested.

Proved of a verdict:
- It comes from one run at each step size, both set up with the pendulum and the push that were
  asked for. Each run discards at least 256 pushes, and stops short of 6,144 only if it has settled.
  That it counts those pushes correctly is only tested.
- A reported period repeats within tolerance at both step sizes, and no smaller one does.
- A run that settles has the rate of its own period's latest whole cycles, as many as fit in 256
  pushes. A motion is called repeating only if that same rate is below zero at both step sizes.
- A motion is repeating, or chaotic, exactly when its runs meet the rule under "How a motion is
  judged". Everything else is undecided.

Proved of the commands:
- A pendulum depends on nothing but the account's name.
- `probe` and `diagram` work on the account's own pendulum, at the pushes that were asked for. A
  sweep skips no push, and gives each the verdict that it gets alone. Its points and rates come from
  the run with 128 steps.
- The answer table is made from each student's own pendulum, in the order that the names were read.
  A roster that's accepted has a student, and no account twice.
- A doubling's bracket has the period at its low end, twice that period at its high end, and only
  undecided pushes in between. The brackets are in order. That they're found is only tested.
- The table's chaotic push is the first from 1.04 to 1.11, by steps of 0.0005, and is missing only if
  none of those is chaotic. The default diagram has a line for it, and no earlier chaotic line from
  1.04 on. That the diagram doesn't begin below 1.04 is only tested.
- The brief table has the full table's students, chaotic pushes and brackets, with each end of a
  bracket moved outward by less than 0.0001. The new ends are checked on every call, and the bracket
  becomes `undecided` only if they don't have its two periods. That none does so is only tested.

Proved of the marks, once the sheet has been accepted and read:
- Each student is marked in the roster's order, on the last row that names them.
- An answer that can be read gets the first mark that applies, from `wrong` to `right`, on that
  student's own pendulum. Which cells are `blank` or `unreadable` is only tested.
- An answer is right only if `probe` gives each of its pushes the needed verdict on that pendulum.
- A bracket that begins above the table's chaotic push, or above 1.11 if there's none, is never
  right, at any tolerance.
- A student's marks are the same in any class, whatever their classmates answered. But one malformed
  row, such as one with an extra cell, gets the whole sheet refused.
- The answer table's chaotic push is marked right at any tolerance.
- So is a bracket from the full table, if it's no wider than 0.0002 and doesn't end past that push.
  So is its brief form, if the full one is also no wider than 0.0001. That every bracket meets these
  conditions is only tested.

Only tested:
- The simulation, the distance between samples and the measuring of separation. They're compared with
  a linear oscillator, with the pendulum in Taylor's *Classical Mechanics*, with a plain solver on
  generated pendulums and pushes, and with a separate program's cycles and rates up to a push of 3.
- That a run is judged on its last samples and stretches, and the rates of a run that doesn't settle.
  They're compared with a plain model on generated pushes.
- That the mean over whole cycles is a cycle's true rate. It's within 0.0005 of the rate that the
  Floquet multiplier gives in seven of ada's windows of chaos, and within 0.02 for the steadiest
  cycles that were tried.
- That the rule for a period is strict enough to leave out a motion that's still settling.
- That the doublings are found, that their brackets hold the true values, and their ratio.
- Which names are refused, which spellings count as one account, that names keep the pendulums they
  have today, and that classmates get different ones. There are 50 million pendulums, so two names could
  share one by chance.
- Reading the command line, that a good roster is accepted with every name in order, and that putting
  its names in quotes changes nothing.
- That `answers` and `mark` use the files and options that they were given, such as `--within`.
- Reading a sheet: its headings, which columns are ignored, whose each row is, what's blank, and the
  pushes that a cell holds.
- That both tables' answers are all marked right. That's tried on the four pendulums with the most
  extreme damping and rhythm, and on the printed tables of a class of 60.
- That marking a class takes no longer than its table.
- That the brief table fits 80 columns, on generated names and answers, and on its widest row.
- The exit codes, and all the text, including the evidence, the diagram and the answer table. For
  `mark`, that includes the warnings, the scores, the reasons and the classmate who's named.

The ranges of a push, a step, a width and a tolerance, and what an account name may hold, are checked
at run time, as they're read.

slow/class.sh runs the class of 60 through the built program.
