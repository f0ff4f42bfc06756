C1 to Spur2b
C2 to Spur9b
C7 to Spur7b
C8 to Spur7a
C9 to Spur5b
C12 to Yard
C13 to train
C14 to Yard
C18 to train
C19 to train
C20 to train
C22 to train
C24 to train
C25 to train
C27 to Yard
C31 to train
C15 to train
C16 to Yard
C21 to Yard
C23 to Yard
C26 to Yard
C29 to Yard
