on Yard at 1186
  C9 55
  C8 60
  C7 50
  C2 40
  C1 50
  engine 60
on Spur1a at 120
  C12 40
on Spur2a at 95
  C13 40
on Spur2b at 12
  C14 40
  C15 50
on Spur3a at 13
  C16 60
on Spur5a at 104
  C18 40
on Spur5b at 0
  C19 50
  C20 55
on Spur6a at 42
  C21 50
on Spur7a at 8
  C22 60
  C23 40
on Spur7b at 21
  C24 50
on Spur8a at 41
  C25 40
on Spur8b at 10
  C26 40
  C27 55
on Spur9a at 0
  C29 60
on Spur9b at 13
  C30 55
  C31 40
