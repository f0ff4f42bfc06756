#!/bin/sh
# Runs the built program on a long line that the train works out and back. Every spur is three cars
# deep, and the two in front have no waybill, so they have to come out and be put back.
. "$(dirname "$0")/common.sh"

print_three_cars() {
  case $1 in
    Trailing*) printf '%s\n' "on $1 at 0" "OUT-$1 50" "A-$1 50" "B-$1 50" ;;
    Facing*) printf '%s\n' "on $1 at 10" "B-$1 50" "A-$1 50" "OUT-$1 50" ;;
  esac
}

towns=25
write_tracks $towns 9000 160
write_swaps $towns print_three_cars
plan . > out
expect_finish Line0 $((2 * towns))

# Each of the other cars is named for the spur where it belongs, and has to be left there last.
awk -v expected=$((6 * towns)) '
  $2 == "Uncouple" { for (i = 7; i <= NF - 5; i++) left[$i] = $(NF - 3) }
  END {
    for (car in left) if (split(car, part, "-") == 2 && part[1] != "OUT" && part[2] == left[car]) home++
    exit home != expected
  }' out
