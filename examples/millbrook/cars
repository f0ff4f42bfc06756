on West at 900
  TANK2   40
  BOX7    50
  engine  60
on Mill at 20
  HOP4    45
  HOP9    45
