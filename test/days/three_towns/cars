on Yard at 0
  C5 60
  C6 50
  C20 42
  C7 50
  C13 60
  engine 60
on Ind0a at 4
  C1 42
  C2 60
  C3 50
  C4 60
on Ind0b at 0
  C8 42
  C9 42
on Ind1a at 45
  C10 60
  C11 60
  C12 50
on Ind2a at 0
  C14 50
  C15 42
  C16 50
  C17 55
on Ind2b at 0
  C18 55
  C19 60
on Ind2c at 0
  C21 42
  C22 60
  C23 42
