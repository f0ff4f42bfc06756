#!/bin/sh
# Runs the built program on two days that a local works out and back. The last town has a 400 ft
# runaround and a 200 ft tail, and the train that gets there is longer than either.
set -eu

# Writes a file whose lines are given with semicolons between them.
write() { tr ';' '\n' > "$1"; }

write tracks <<END
Yard - Y 3000; Line0 Y W0 8000; Main0 W0 E0 900; Ind0a - E0 310; Ind0b - E0 186; Ind0c W0 - 248
Line2 E0 W2 20865; Main2 W2 E2 400; Pass2 W2 E2 400; Ind2a W2 - 124; Line4 E2 W4 39049
Main4 W4 E4 400; Line5 E4 - 200; Pass4 W4 E4 400; Ind4a - E4 248; Ind4b - E4 310; Ind4c W4 - 124
END
write cars <<END
on Yard at 0; C21 42; engine 60; on Ind0a at 0; C2 42; C3 55; C4 60; on Ind0b at 0; C9 60; C10 60
C11 42; on Ind0c at 30; C14 42; C15 55; on Ind2a at 42; C20 60; on Ind4a at 0; C32 55; C33 42
on Ind4b at 27; C35 42; C36 60; C38 50; on Ind4c at 0; C39 55
END
write waybills <<END
C3 to train; C4 to train; C9 to train; C10 to train; C11 to train; C14 to train; C15 to train
C20 to train; C21 to Ind2a; C32 to train; C33 to train; C35 to train; C39 to train
END
timeout 10 "$PROGRAM" tracks cars waybills > out

write tracks <<END
Yard - Y 3000; Line0 Y W0 8000; Main0 W0 E0 900; Line1 E0 W1 6901; Ind0a - E0 310; Ind0b - E0 186
Ind0c W0 - 248; Main1 W1 E1 1500; Line2 E1 W2 12464; Ind1a - E1 186; Main2 W2 E2 400
Line3 E2 W3 22821; Pass2 W2 E2 400; Ind2a W2 - 124; Ind2b - E2 62; Main3 W3 E3 900
Line4 E3 W4 15328; Ind3a - E3 62; Ind3b W3 - 124; Ind3c W3 - 248; Main4 W4 E4 400; Line5 E4 - 200
Pass4 W4 E4 400; Ind4a - E4 248; Ind4b - E4 310; Ind4c W4 - 124
END
write cars <<END
on Yard at 0; C7 50; C6 60; C16 55; C29 60; C13 60; C8 55; C21 42; C24 50; C34 50; C12 55; C25 50
C28 42; engine 60; on Ind0a at 0; C1 55; C2 42; C3 55; C4 60; C5 42; on Ind0b at 0; C9 60; C10 60
C11 42; on Ind0c at 30; C14 42; C15 55; on Ind1a at 0; C17 50; C18 55; C19 50; on Ind2a at 42
C20 60; on Ind3a at 0; C22 42; on Ind3b at 12; C23 55; on Ind3c at 14; C26 42; C27 50
on Ind4a at 0; C30 42; C31 50; C32 55; C33 42; on Ind4b at 27; C35 42; C36 60; C37 42; C38 50
on Ind4c at 0; C39 55; C40 55
END
write waybills <<END
C1 to train; C3 to train; C4 to train; C6 to Ind0a; C7 to Ind0a; C8 to Ind0a; C9 to train
C10 to train; C11 to train; C12 to Ind0b; C13 to Ind0b; C14 to train; C15 to train; C16 to Ind0c
C17 to train; C18 to train; C19 to train; C20 to train; C21 to Ind2a; C23 to train; C24 to Ind3b
C25 to Ind3b; C26 to train; C28 to Ind3c; C29 to Ind3c; C31 to train; C32 to train; C33 to train
C34 to Ind4a; C35 to train; C39 to train; C40 to train
END
timeout 10 "$PROGRAM" tracks cars waybills > out
