#!/bin/sh
# Checks that a class of 60 gets a complete answer table. Set PROGRAM to the built program.
set -eu

table=$(seq -f 'student%g' 60 | "$PROGRAM" answers -)
echo "$table"
complete=$(echo "$table" | grep '^student' | grep -v undecided | grep -c ' 4\.[67] ')
[ "$complete" = 60 ] || { echo "only $complete of 60 students have every answer"; exit 1; }
