on Yard at 0
  FLAT5   55
  BOX7    50
  engine  60
