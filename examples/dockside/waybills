BOX7    to Dock
engine  to East
