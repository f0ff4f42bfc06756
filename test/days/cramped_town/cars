on Yard at 0
  C7 50
  C6 60
  C16 55
  C29 60
  C13 60
  C8 55
  C21 42
  C24 50
  C34 50
  C12 55
  C25 50
  C28 42
  engine 60
on Ind0a at 0
  C1 55
  C2 42
  C3 55
  C4 60
  C5 42
on Ind0b at 0
  C9 60
  C10 60
  C11 42
on Ind0c at 30
  C14 42
  C15 55
on Ind1a at 0
  C17 50
  C18 55
  C19 50
on Ind2a at 42
  C20 60
on Ind3a at 0
  C22 42
on Ind3b at 12
  C23 55
on Ind3c at 14
  C26 42
  C27 50
on Ind4a at 0
  C30 42
  C31 50
  C32 55
  C33 42
on Ind4b at 27
  C35 42
  C36 60
  C37 42
  C38 50
on Ind4c at 0
  C39 55
  C40 55
