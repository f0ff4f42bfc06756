#!/bin/sh
# Runs the built program through 50 towns, which is much more than a local freight works.
. "$(dirname "$0")/common.sh"

towns=50
write_run $towns 9000
plan . > out
expect_finish Line$towns $((2 * towns))

# With a main track and two spurs closed, only the cars for those spurs and on them are left.
exits_with 1 plan . --closed Main20 --closed Facing30 --closed Trailing40 > out
grep -q "^Finish on Line$towns " out
expect_lines 4 ' is out of service\.$'
expect_lines 4 ' stays '
expect_lines 0 'Main20'
