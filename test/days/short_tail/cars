on Yard at 0
  C21 42
  engine 60
on Ind0a at 0
  C2 42
  C3 55
  C4 60
on Ind0b at 0
  C9 60
  C10 60
  C11 42
on Ind0c at 30
  C14 42
  C15 55
on Ind2a at 42
  C20 60
on Ind4a at 0
  C32 55
  C33 42
on Ind4b at 27
  C35 42
  C36 60
  C38 50
on Ind4c at 0
  C39 55
