on Yard at 100
  BOX 60
  FLAT 89
  C1 55
  engine 60
on Mill at 64
  C2 50
  C3 40
on Tail at 3
  OUT1 50
  OUT2 60
on Spur at 4
  C4 55
  C5 89
