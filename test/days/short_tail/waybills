C3 to train
C4 to train
C9 to train
C10 to train
C11 to train
C14 to train
C15 to train
C20 to train
C21 to Ind2a
C32 to train
C33 to train
C35 to train
C39 to train
