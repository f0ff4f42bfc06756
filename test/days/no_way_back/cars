on Yard at 133
  C6 60
  C5 55
  C4 55
  C3 55
  C2 50
  engine 60
on Spur1b at 47
  C8 55
on Spur3a at 5
  C10 55
  C11 55
on Spur3b at 47
  C12 40
  C13 60
