#!/bin/sh
# Checks that a list that can't be written isn't mistaken for one that was.
. "$(dirname "$0")/common.sh"

if [ ! -w /dev/full ]; then
  echo "there's no /dev/full to write to" > "$SKIP_FILE"
  exit 0
fi

exits_with 3 plan "$examples/millbrook" > /dev/full 2> error
