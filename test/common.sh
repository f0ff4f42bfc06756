# What the scripts share. With no #! line, it isn't run as a test.
set -eu

days=$(dirname "$0")/days
examples=$(dirname "$0")/../examples

# plan FOLDER [OPTION...] prints the switchlist for the three files in a folder.
plan() { plan_within 0 "$@"; }

# plan_within SECONDS FOLDER [OPTION...] does the same with a time limit, where 0 is none.
plan_within() {
  seconds=$1 folder=$2
  shift 2
  timeout "$seconds" "$PROGRAM" "$folder/tracks" "$folder/cars" "$folder/waybills" "$@"
}

# exits_with CODE COMMAND... succeeds only if the command exits with that code.
exits_with() {
  expected=$1 code=0
  shift
  "$@" || code=$?
  test "$code" = "$expected"
}

# expect_lines COUNT PATTERN succeeds only if that many lines of the file `out` match.
expect_lines() { test "$(grep -c "$2" out)" -eq "$1"; }

# expect_finish TRACK COUNT succeeds only if the train ends there with that many pickups.
expect_finish() {
  grep -q "^Finish on $1 " out
  test "$(grep '^Finish' out | grep -o 'OUT-' | wc -l)" -eq "$2"
}

# write_tracks TOWNS FIRST_FEET SPUR_FEET [MARK] writes a line of towns, each with a runaround, a
# trailing spur and a facing one. FIRST_FEET is the length of Line0, and MARK goes between the towns.
write_tracks() {
  echo "Line0 - W0 $2"
  for at in $(seq 0 $(($1 - 1))); do
    next=$((at + 1))
    if [ $next -lt "$1" ]; then east="W$next 9000 ${4-}"; else east="- 9000"; fi
    printf '%s\n' "Main$at W$at E$at 400" "Siding$at W$at E$at 400" "Trailing$at - E$at $3" \
      "Facing$at W$at - $3" "Line$next E$at $east"
  done
} > tracks

# write_swaps TOWNS PRINT_CUT writes the cars and waybills for that line. The train begins on Line0
# with a car IN-SPUR for each spur, and collects OUT-SPUR. `PRINT_CUT SPUR` prints what stands there.
write_swaps() {
  spurs=$(for at in $(seq 0 $(($1 - 1))); do echo "Trailing$at Facing$at"; done)
  {
    echo "on Line0 at 0"
    for spur in $spurs; do echo "IN-$spur 55"; done
    echo "engine 60"
    for spur in $spurs; do "$2" "$spur"; done
  } > cars
  for spur in $spurs; do printf '%s\n' "IN-$spur to $spur" "OUT-$spur to train"; done > waybills
}

print_one_car() { printf '%s\n' "on $1 at 20" "OUT-$1 50"; }

# write_run TOWNS FIRST_FEET [MARK] writes a run straight through, with one car on each spur.
write_run() {
  write_tracks "$1" "$2" 100 "${3-}"
  write_swaps "$1" print_one_car
  echo "engine to Line$1" >> waybills
}
