# Road to Chaos Lab

`chaoslab` is a command for a physics class that's studying how regular motion turns into chaos.

**A student** gives it their account name, and gets a simulated pendulum of their own. They drive it
harder and harder, find where its motion changes, and hand in what they found.

**A teacher** gives it the class's account names, and gets a table of everyone's answers. It also marks
a spreadsheet of the answers that the class handed in.

## The words that it uses

The pendulum is slowed by friction, and kept going by a force that rocks it to and fro in a steady
rhythm. One round of that force is a **push**. A number such as "the push 1.08" is its strength, which
is the one thing that a student varies. The damping and the rhythm come from the account name:

    angle'' + damping angle' + sin(angle) = push cos(rhythm t)

The **period** is the number of pushes after which the motion repeats. With a gentle push it's 1. As
the push gets stronger, the period doubles to 2, then 4, 8 and 16, and soon the motion is chaotic and
never repeats. The program gives each push a **verdict**: repeating with some period, chaotic, or
undecided if it can't tell.

A **bracket** is a pair of pushes with a doubling between them. For example, `1.072-1.073` is a bracket
for `1 -> 2` if the period is 1 at the first push and 2 at the second.

The **rate** says how quickly two nearly equal starts separate. It's below zero for a motion that
repeats, and above zero for chaos.

## For a student

Build the program, and draw your branching diagram. These examples use the account `ada`.

    stet release -o out/chaoslab
    out/chaoslab diagram ada --step 0.002

Each line of the diagram shows where the pendulum is found after a push, so the branches split when the
period doubles:

    Pendulum of ada
      angle'' + 0.503833 angle' + sin(angle) = push cos(0.666382 t)

             angle after a push (rad)
             -0.826                -0.433                 -0.040
    push     +------------------------+------------------------+  motion       rate
    1.06800                                        o              period 1   -0.170
    1.07000                                         o             period 1   -0.090
    1.07200                                         o             period 1   -0.016
    1.07400                                     o       o         period 2   -0.126
    1.07600                                   o          o        period 2   -0.362
    1.07800                                 o             o       period 2   -0.845
    1.08000                                o               o      period 2   -1.053
    1.08200                              o                 o      period 2   -0.414
    1.08400                             o                   o     period 2   -0.137
    1.08600                         o     o                 oo    period 4   -0.113
    1.08800                      o           o             o o    period 4   -0.053
    1.09000                  ::#:.::::#.::. .::.:::       :####   chaotic    +0.185
    1.09200              #.:.::...:....::. .......:::.:::######   chaotic    +0.310
    1.09400        oo                      oo        oo     o  o  period 10  -0.004
    1.09600  :..:... ............... .....  ... #.##:.::..:#####  chaotic    +0.445

    o repeating   . : # chaotic, from rare to frequent   ? undecided
    rate: nearby starts separate by a factor of e^rate with each push

Then take a closer look at a range, see the evidence for one push's verdict, or print just your
equation:

    out/chaoslab diagram ada --from 1.087 --to 1.09
    out/chaoslab probe ada 1.0886
    out/chaoslab pendulum ada

## For a teacher

### The answer table

Write a roster, which has an account name on each line and no heading, and ask for its answers:

    printf 'ada\ngrace\nalan\n' > roster.txt
    out/chaoslab answers roster.txt --brief

The table has four brackets for each student, in the roster's order, and their first chaotic push. It
takes about two seconds a student on four cores.

    account  1 -> 2         2 -> 4         4 -> 8         8 -> 16        chaos
    ada      1.0723-1.0725  1.0854-1.0855  1.0882-1.0883  1.0888-1.0889  1.0900
    grace    1.0786-1.0788  1.0919-1.0920  1.0947-1.0948  1.0953-1.0954  1.0960
    alan     1.0614-1.0616  1.0742-1.0743  1.0769-1.0770  1.0775-1.0776  1.0780

This brief table fits 80 columns if no name is wider than nine. Without `--brief`, the pushes have five
decimal places, and the table adds each student's pendulum, the ratio between their doublings and the
rates at their chaotic push.

The brief table rounds a bracket outward, since the pushes inside it are undecided. So ada's
`1.07239-1.07246` begins at 1.0723, and not at the nearer 1.0724. The rounded ends are probed again, and
if they don't have the two periods, that bracket is shown as `undecided`.

A roster can be saved from a spreadsheet. A line that's one whole quoted cell, such as
`"Lovelace, Ada"`, names what's inside the quotes, where `""` stands for one quote. Any other line, such
as `"Doc" Brown` or `ada,1`, is one name as it stands, and so is a name on the command line.

### Marking a class

Save the class's answers as a sheet in UTF-8 CSV, and mark it with the same roster:

    printf '%s\n' 'account,2 -> 4,chaos' \
      'grace,1.08544-1.08547,1.09' \
      'ada,1.08544-1.08547,1.0892' > sheet.csv
    out/chaoslab mark roster.txt sheet.csv

That prints the marks, and the reasons for those that were lost:

    account  2 -> 4  chaos  score
    ada      right   right  2
    grace    wrong   wrong  0
    alan     blank   blank  0

    grace, 2 -> 4, wrong: 1.08544 is period 2, 1.08547 is period 2; right for ada
    grace, chaos, wrong: 1.09000 is period 2

"right for ada" names the first classmate who was right with the very pushes of a wrong bracket. With
`--csv`, only the table is printed, as CSV for a gradebook. Write `-` for the roster or the sheet, but
not both, to read it from standard input.

The sheet's first row has the heading `account`, and whichever questions were set, out of `1 -> 2`,
`2 -> 4`, `4 -> 8`, `8 -> 16` and `chaos`. Their order, case and spaces don't matter, and `→`, `–>` and
`—>` count as `->`. Any other column is ignored, with a warning unless its heading is blank. Only a
student's last row counts, and a row that names nobody on the roster is left out with a warning.

The answer to a doubling is a bracket: two different pushes, the weaker first, joined by a hyphen or an
en dash. The answer to `chaos` is one chaotic push. An answer gets the first of these marks that
applies, and the score counts those that are `right`.

1. It's `blank` if the cell is blank, or the student has no row.
2. It's `unreadable` if it isn't in that form. Pushes are written as for `probe`, but with no exponent.
3. It's `wrong` if a push has a decided verdict other than the one needed.
4. It's `far` if a push is below 1.04, or more than the tolerance above the answer table's chaotic push.
   A bracket is also `far` if its weaker push is above that push at all. If the table has none, 1.11
   stands in for it.
5. It's `wide` if the bracket's ends are more than the tolerance apart.
6. It's `undecided` if a push is undecided.
7. Otherwise it's `right`.

The tolerance is 0.001, and `--within` sets it to anything from 0.0002 to 0.01.

### Two limits to know about

**A narrow window can depend on the step size.** Within chaos there are windows, which are short ranges
of pushes where the motion repeats again. The simulation takes 64 and 128 steps per push, and both can
miss a window that finer steps would find. So `probe ada 2.065` says chaotic, where 256 steps would give
period 45.

**The table's chaotic push can be about 0.002 late.** It's looked for by steps of 0.0005, and the first
few of those in chaos may happen to be undecided. For example, `rw2318` is chaotic at 1.09194, but its
table says 1.0940. The limits for `far` move with the table's push, so they're later for that student
too.

## How a motion is judged

Each push gets two runs of the simulation, by the Runge-Kutta method with 64 and with 128 steps per
push, from angle 0 and speed 1.9. The angle and speed are sampled once per push, in stretches of 256
pushes. The first stretch is discarded, and so are later ones until the motion settles or 24 have
passed. A twin pendulum, put back 1e-8 away after each push, measures the rate.

The rate of a run that settles is the mean over the latest whole cycles of its last stretch, as many
as fit. For period 5, that's the last 255 pushes. Each run goes by its own period, even if the two
disagree. A run that doesn't settle has a rate for each of its last 8 stretches, and shows their mean.
The steadiest cycles, with rates near -2.4, can be off by about 0.02 even over whole cycles.

- The motion is **repeating** if both runs settle on the same period. That's the smallest number of
  pushes, up to 64, for which every sample of the last stretch is within 1e-6 of its counterpart in the
  first cycle. The cycle's rate also has to be below zero, and no shorter cycle may fit within 1e-3.
- It's **chaotic** if neither run repeats, and both have a rate above 0.01 in each of their last 8
  stretches. A run has 6,144 pushes at most, and chaos that would die out later still counts.
- Anything else is **undecided**, such as a push very near a doubling, or runs that disagree.

## What's proved, and what's only tested

The proofs cover what the program decides from the simulation's numbers, as long as it doesn't crash.
These things are proved:

- **Verdicts.** A motion is repeating, or chaotic, exactly when its two runs meet the rule above. A run
  that settles is given the rate of its own whole cycles.
- **Pendulums.** A pendulum depends on nothing but the account's name. `probe` and `diagram` work on
  that pendulum at the pushes that were asked for, and give a push the same verdict.
- **The answer table.** Each student's answers come from their own pendulum. A bracket has its two
  periods at its ends, and in the full table only undecided pushes in between. The chaotic push is the
  first from 1.04 to 1.11, by steps of 0.0005. The brief table's rounded ends are checked on every call.
- **Marks.** Once a sheet has been read, each student is marked on their last row and their own
  pendulum, whatever their classmates answered. A readable answer gets the first mark that applies. So
  it's right only if `probe` gives the needed verdicts, and never if it's a bracket that begins above
  the table's chaotic push.
- **The table's own answers.** Its chaotic push is marked right at any tolerance. So is a bracket that
  doesn't end past that push and is no wider than 0.0002, and its brief form if it's no wider than
  0.0001 before rounding.

The rest is only tested:

- **The simulation** is compared with a linear oscillator, the pendulum in Taylor's *Classical
  Mechanics*, a plain solver and a separate program. Tests also check that a run is judged on its last
  samples, that its rate is near the true one, and that a motion that's still settling gets no period.
- **Finding the doublings** is tested, along with their ratio, and that the brackets are narrow enough to
  be marked right, in both tables. That's tried on the four most extreme pendulums and a class of 60.
- **Names** are tested for which are refused, which count as one account, and that they keep today's
  pendulums. There are 50 million pendulums, so two names could share one by chance, with no warning.
- **Reading** the command line, the roster and the sheet is tested, including which answers are `blank`
  or `unreadable`, and that `answers` and `mark` use the files and options that they're given.
- **Everything that's printed** is tested, including the scores, the warnings, the brief table's width
  and the exit codes.
- **Speed** is tested by slow/class.sh, which checks that marking the class of 60 takes no longer than
  its table.

`stet prove` checks the proofs, and `stet test --scripts` runs all the tests but slow/class.sh.
NOTES.md lists the rules that must always hold, and the finer points.
