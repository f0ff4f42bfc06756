on West at 900
  BOX7    50
  FLAT5   70
  engine  60
on Mill at 20
  HOP4    45
  HOP9    45
