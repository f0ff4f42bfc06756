BOX7    to Dock
FLAT5   to Dock
HOP4    to train
engine  to East
