#!/bin/sh
# Runs the built program on the example, and on a line much longer than a local freight works.
set -eu

example=$(dirname "$0")/../examples/millbrook
code=0
"$PROGRAM" "$example/tracks" "$example/cars" "$example/waybills" > out || code=$?
test "$code" = 1
diff "$example/switchlist" out

# The same day with Dock closed, as the README shows it.
code=0
"$PROGRAM" "$example/tracks" "$example/cars" "$example/waybills" --closed Dock > out || code=$?
test "$code" = 1
test "$(grep -c ' to Dock stays in the train: Dock is out of service\.$' out)" -eq 2
grep -q '^Finish on East .* HOP4 ' out

# A list that can't be written isn't mistaken for one that was.
if [ -w /dev/full ]; then
  code=0
  "$PROGRAM" "$example/tracks" "$example/cars" "$example/waybills" > /dev/full 2> error || code=$?
  test "$code" = 3
fi

# Fifty stations, each with a trailing and a facing spur that both have a car to swap.
stations=50
echo "Line0 - W0 9000" > tracks
echo "on Line0 at 0" > train
: > standing
echo "engine to Line$stations" > waybills
at=0
while [ $at -lt $stations ]; do
  next=$((at + 1))
  if [ $next -lt $stations ]; then east=W$next; else east=-; fi
  cat >> tracks <<END
Main$at W$at E$at 400
Siding$at W$at E$at 400
Trailing$at - E$at 100
Facing$at W$at - 100
Line$next E$at $east 9000
END
  for spur in Trailing$at Facing$at; do
    echo "IN-$spur 55" >> train
    printf 'on %s at 20\nOUT-%s 50\n' $spur $spur >> standing
    printf 'IN-%s to %s\nOUT-%s to train\n' $spur $spur $spur >> waybills
  done
  at=$next
done
echo "engine 60" | cat train - standing > cars

"$PROGRAM" tracks cars waybills > out
grep -q "^Finish on Line$stations " out
test "$(grep '^Finish' out | grep -o 'OUT-' | wc -l)" -eq $((2 * stations))

# With a main track and two spurs closed, only the cars for those spurs and on them are left.
code=0
"$PROGRAM" tracks cars waybills --closed Main20 --closed Facing30 --closed Trailing40 > out || code=$?
test "$code" = 1
grep -q "^Finish on Line$stations " out
test "$(grep -c ' is out of service\.$' out)" -eq 4
test "$(grep -c ' stays ' out)" -eq 4
test "$(grep -c 'Main20' out)" -eq 0

# Five more cars are each behind one that's too long for its switchback. They're known to be
# trapped, without a search of the whole line, and the rest of the work is still done.
for at in 0 10 20 30 40; do
  printf 'Lead%s W%s X%s 100\nTail%s X%s - 115\nPit%s - X%s 150\n' $at $at $at $at $at $at $at >> tracks
  printf 'on Pit%s at 0\nDEEP%s 50\nLONG%s 70\n' $at $at $at >> cars
  echo "DEEP$at to train" >> waybills
done

code=0
"$PROGRAM" tracks cars waybills > out || code=$?
test "$code" = 1
test "$(grep -c '^  DEEP.*: no order of moves gets it past LONG[0-9]* on Pit[0-9]*\.$' out)" -eq 5
test "$(grep -c ' stays ' out)" -eq 5

# A car in the train can be left anywhere on the line, so it takes far more steps to show that it
# can't get past one of those long cars.
sed 's/^Pit20 -/Pit20 Z/' tracks > deeper
echo "Dock - Z 55" >> deeper
echo "IN-Facing20 to Dock" > waybills
code=0
"$PROGRAM" deeper cars waybills > out || code=$?
test "$code" = 1
grep -q ': no order of moves gets it past LONG20 on Pit20\.$' out
