#!/bin/sh
# Runs the built program on the example with road tracks, and on an ordinary day, which has 10 s.
set -eu

example=$(dirname "$0")/../examples/dockside
timeout 10 "$PROGRAM" "$example/tracks" "$example/cars" "$example/waybills" > out
diff "$example/switchlist" out

# Writes a file whose lines are given with semicolons between them.
write() { tr ';' '\n' > "$1"; }

write tracks <<END
Yard - Y 3000; Line0 Y W0 8000 road; Main0 W0 E0 600; Line1 E0 W1 24419 road; Pass0 W0 E0 600
Ind0a - E0 310; Ind0b W0 - 124; Main1 W1 E1 900; Line2 E1 W2 6016 road; Ind1a - E1 248
Ind1b - E1 62; Main2 W2 E2 900; Line3 E2 - 3000; Pass2 W2 E2 900; Ind2a - E2 248; Ind2b W2 - 124
Ind2c W2 - 186
END
write cars <<END
on Yard at 0; C5 60; C6 50; C20 42; C7 50; C13 60; engine 60; on Ind0a at 4; C1 42; C2 60; C3 50
C4 60; on Ind0b at 0; C8 42; C9 42; on Ind1a at 45; C10 60; C11 60; C12 50; on Ind2a at 0; C14 50
C15 42; C16 50; C17 55; on Ind2b at 0; C18 55; C19 60; on Ind2c at 0; C21 42; C22 60; C23 42
END
write waybills <<END
C2 to train; C3 to train; C4 to train; C5 to Ind0a; C6 to Ind0a; C7 to Ind0a; C9 to train
C10 to train; C13 to Ind1b; C18 to train; C20 to Ind2b; C21 to train
END
timeout 10 "$PROGRAM" tracks cars waybills > out
grep -q '^Finish on Yard .* west to east: engine ' out
