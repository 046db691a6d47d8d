#!/bin/sh
# Checks that a class of 60 gets complete answer tables, full and brief, that their answers are marked
# right, and that marking takes no longer than the table. Set PROGRAM to the built program.
set -eu

roster=$(mktemp)
trap 'rm "$roster"' EXIT
seq -f 'student%g' 60 > "$roster"

started=$(date +%s)
table=$("$PROGRAM" answers "$roster")
table_seconds=$(($(date +%s) - started))
echo "$table"
complete=$(echo "$table" | grep '^student' | grep -v undecided | grep -c ' 4\.[67] ')
[ "$complete" = 60 ] || { echo "only $complete of 60 students have every answer"; exit 1; }

started=$(date +%s)
marks=$(echo "$table" | awk -v OFS=, '
  NR == 1 { print "account,1 -> 2,2 -> 4,4 -> 8,8 -> 16,chaos" }
  /^student/ { print $1, $4, $5, $6, $7, $9 }' | "$PROGRAM" mark "$roster" - --within 0.0002)
mark_seconds=$(($(date +%s) - started))
echo "$marks"
full=$(echo "$marks" | grep -c '^student.* 5$')
[ "$full" = 60 ] || { echo "only $full of 60 students have full marks"; exit 1; }

brief=$("$PROGRAM" answers "$roster" --brief)
echo "$brief"
echo "$brief" | awk 'length > 80 { print "too wide: " $0; exit 1 }'
full=$(echo "$brief" | sed 's/   */,/g' | "$PROGRAM" mark "$roster" - --within 0.0002 |
  grep -c '^student.* 5$')
[ "$full" = 60 ] || { echo "only $full of 60 students have full marks by the brief table"; exit 1; }

echo "The table took $table_seconds s, and marking took $mark_seconds s."
[ "$mark_seconds" -le "$table_seconds" ]
