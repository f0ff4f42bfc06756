#!/bin/sh
# Runs the built program on days that a conductor mustn't have to wait for.
set -eu

days=$(dirname "$0")/days

# Plans the day in a folder, within this many seconds. It succeeds if every car is delivered.
plan() { timeout "$2" "$PROGRAM" "$1/tracks" "$1/cars" "$1/waybills" > out; }

plan "$days/plain_line" 10
plan "$days/switchback" 10
plan "$days/no_way_back" 10

# Writes a run straight through this many towns, in each of which two spurs have a car to swap.
write_run() {
  echo "Line0 - W0 20000" > tracks
  echo "on Line0 at 0" > train
  : > standing
  : > waybills
  for at in $(seq 0 $(($1 - 1))); do
    next=$((at + 1))
    if [ $next -lt "$1" ]; then east="W$next 9000 road"; else east="- 9000"; fi
    printf '%s\n' "Main$at W$at E$at 400" "Siding$at W$at E$at 400" "Trailing$at - E$at 100" \
      "Facing$at W$at - 100" "Line$next E$at $east" >> tracks
    for spur in Trailing$at Facing$at; do
      echo "IN-$spur 55" >> train
      printf 'on %s at 20\nOUT-%s 50\n' $spur $spur >> standing
      printf 'IN-%s to %s\nOUT-%s to train\n' $spur $spur $spur >> waybills
    done
  done
  echo "engine 60" | cat train - standing > cars
  echo "engine to Line$1" >> waybills
}

for towns in 30 40; do
  write_run $towns
  plan . 10
done

# The last town is cramped, so the search may give up on some of the 32 cars. It has to deliver 15.
code=0
plan "$days/cramped_town" 60 || code=$?
test "$code" -le 1
test "$(grep -c ' stays ' out)" -le 17
