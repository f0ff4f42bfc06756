BOX to Dock
FLAT to Tail
C2 to train
OUT1 to train
OUT2 to train
C4 to train
