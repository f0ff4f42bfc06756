#!/bin/sh
# Runs the built program on the examples, as README.md shows them.
. "$(dirname "$0")/common.sh"

exits_with 1 plan "$examples/millbrook" > out
diff "$examples/millbrook/switchlist" out

exits_with 1 plan "$examples/millbrook" --closed Dock > out
expect_lines 2 ' to Dock stays in the train: Dock is out of service\.$'
grep -q '^Finish on East .* HOP4 ' out

plan_within 10 "$examples/dockside" > out
diff "$examples/dockside/switchlist" out
