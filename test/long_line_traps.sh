#!/bin/sh
# Checks that trapped cars are named on a line of 50 towns, which is too long to search in full.
. "$(dirname "$0")/common.sh"

# Five more cars are each behind one that's too long for its switchback. The rest of the work is
# still done.
write_run 50 9000
for at in 0 10 20 30 40; do
  printf '%s\n' "Lead$at W$at X$at 100" "Tail$at X$at - 115" "Pit$at - X$at 150" >> tracks
  printf '%s\n' "on Pit$at at 0" "DEEP$at 50" "LONG$at 70" >> cars
  echo "DEEP$at to train" >> waybills
done

exits_with 1 plan . > out
expect_lines 5 '^  DEEP.*: no order of moves gets it past LONG[0-9]* on Pit[0-9]*\.$'
expect_lines 5 ' stays '

# A car in the train can be left anywhere on the line, so it takes far more steps to show that it
# can't get past one of those long cars.
sed 's/^Pit20 -/Pit20 Z/' tracks > deeper
echo "Dock - Z 55" | cat deeper - > tracks
echo "IN-Facing20 to Dock" > waybills
exits_with 1 plan . > out
grep -q ': no order of moves gets it past LONG20 on Pit20\.$' out
