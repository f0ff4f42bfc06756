C2 to Spur2a
C4 to Spur3a
C5 to Spur2a
C6 to Spur3a
C8 to train
C10 to train
C11 to train
C12 to Spur1c
C13 to train
engine to East
