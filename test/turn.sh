#!/bin/sh
# Runs the built program on a long line that the train works out and back. Every spur is three cars
# deep, and the two in front have no waybill, so they have to come out and be put back.
set -eu

stations=25
echo "Line0 - W0 9000" > tracks
echo "on Line0 at 0" > train
: > standing
: > waybills
at=0
while [ $at -lt $stations ]; do
  next=$((at + 1))
  if [ $next -lt $stations ]; then east=W$next; else east=-; fi
  cat >> tracks <<END
Main$at W$at E$at 400
Siding$at W$at E$at 400
Trailing$at - E$at 160
Facing$at W$at - 160
Line$next E$at $east 9000
END
  cat >> standing <<END
on Trailing$at at 0
OUT-Trailing$at 50
A-Trailing$at 50
B-Trailing$at 50
on Facing$at at 10
B-Facing$at 50
A-Facing$at 50
OUT-Facing$at 50
END
  for spur in Trailing$at Facing$at; do
    echo "IN-$spur 55" >> train
    printf 'IN-%s to %s\nOUT-%s to train\n' $spur $spur $spur >> waybills
  done
  at=$next
done
echo "engine 60" | cat train - standing > cars

"$PROGRAM" tracks cars waybills > out
grep -q "^Finish on Line0 " out
test "$(grep '^Finish' out | grep -o 'OUT-' | wc -l)" -eq $((2 * stations))

# Each of the other cars is named for the spur where it belongs, and has to be left there last.
awk -v expected=$((6 * stations)) '
  $2 == "Uncouple" { for (i = 7; i <= NF - 5; i++) left[$i] = $(NF - 3) }
  END {
    for (car in left) if (split(car, part, "-") == 2 && part[1] != "OUT" && part[2] == left[car]) home++
    exit home != expected
  }' out
