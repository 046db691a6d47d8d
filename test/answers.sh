#!/bin/sh
# Checks the teacher's table against what each student sees with the built program, $PROGRAM.
set -eu

expect_motion() {
  "$PROGRAM" probe "$1" "$2" > probed
  grep -qxF "Push $2: $3" probed || { echo "expected $3, but got: $(cat probed)"; exit 1; }
}

printf 'grace\nada\n' > roster
"$PROGRAM" answers roster > table
sed -n '2,3p' table > rows
cut -d ' ' -f 1 rows | diff roster -

while read -r account damping rhythm one two four eight ratio chaos rates; do
  period=1
  for bracket in "$one" "$two" "$four" "$eight"; do
    expect_motion "$account" "${bracket%-*}" "period $period"
    period=$((2 * period))
    expect_motion "$account" "${bracket#*-}" "period $period"
  done
  expect_motion "$account" "$chaos" chaotic
  probed_rates=$(awk '$1 == 64 { coarse = $4 } $1 == 128 { print coarse, $4 }' probed)
  [ "$probed_rates" = "$rates" ] || { echo "$account probes the rates $probed_rates"; exit 1; }
  [ "$ratio" = 4.7 ] || { echo "$account has the ratio $ratio"; exit 1; }

  "$PROGRAM" diagram "$account" > diagram
  grep -qF "$damping angle' + sin(angle) = push cos($rhythm t)" diagram
  first_chaotic=$(awk '/^1.* chaotic / { print $1, $NF; exit }' diagram)
  [ "$first_chaotic" = "$chaos ${rates#* }" ] || { echo "$account sees $first_chaotic"; exit 1; }
done < rows
