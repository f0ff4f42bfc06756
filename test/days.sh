#!/bin/sh
# Runs the built program on days that a conductor mustn't have to wait for. Each but the last has to
# be delivered in full.
. "$(dirname "$0")/common.sh"

for day in plain_line switchback no_way_back short_tail; do
  plan_within 10 "$days/$day" > out
done

plan_within 10 "$days/three_towns" > out
grep -q '^Finish on Yard .* west to east: engine ' out

for towns in 30 40; do
  write_run $towns 20000 road
  plan_within 10 . > out
done

# The last town has a 400 ft runaround and a 200 ft tail, and the train that gets there is longer
# than either. Without the road marks, it's still worked in full.
sed 's/ road$//' "$days/cramped_town/tracks" > tracks
cp "$days/cramped_town/cars" "$days/cramped_town/waybills" .
plan_within 10 . > out

# With them, the search may give up on some of the 32 cars. It has to deliver 15.
code=0
plan_within 60 "$days/cramped_town" > out || code=$?
test "$code" -le 1
test "$(grep -c ' stays ' out)" -le 17
