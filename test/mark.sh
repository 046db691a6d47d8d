#!/bin/sh
# Marks the answer table's own answers, and a very long sheet, with the built program, $PROGRAM.
set -eu

printf 'grace\nada\n' > roster
"$PROGRAM" answers roster > table

# The table's rows are handed in after 200,000 earlier tries and a row that names nobody.
awk -v OFS=, 'NR == 1 {
  print "account,1 -> 2,2 -> 4,4 -> 8,8 -> 16,chaos"
  for (i = 0; i < 200000; i++) print "ada,1-2,1-2,1-2,1-2,1"
  print "nobody,,,,,"
}
NR == 2 || NR == 3 { print $1, $4, $5, $6, $7, $9 }' table > sheet

cat > expected <<'END'
account,1 -> 2,2 -> 4,4 -> 8,8 -> 16,chaos,score
grace,right,right,right,right,right,5
ada,right,right,right,right,right,5
END

for within in 0.0002 0.01; do
  "$PROGRAM" mark roster - --within "$within" --csv < sheet > marks 2> warnings
  diff expected marks
  echo "chaoslab: row 200002 is left out, since nobody isn't on the roster" | diff - warnings
done
