#!/bin/sh
# Marks the brief table's own answers with the built program, $PROGRAM.
set -eu

# Rounding makes grace's first bracket 0.0002 wide, which is the least tolerance.
echo grace > roster
"$PROGRAM" answers roster --brief > table
grep -qF 1.0786-1.0788 table

sed 's/   */,/g' table > sheet
"$PROGRAM" mark roster sheet --within 0.0002 --csv > marks
diff - marks <<'END'
account,1 -> 2,2 -> 4,4 -> 8,8 -> 16,chaos,score
grace,right,right,right,right,right,5
END
