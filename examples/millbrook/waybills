BOX7    to Dock
TANK2   to Mill
HOP4    to train
engine  to East
