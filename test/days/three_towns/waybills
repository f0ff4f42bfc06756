C2 to train
C3 to train
C4 to train
C5 to Ind0a
C6 to Ind0a
C7 to Ind0a
C9 to train
C10 to train
C13 to Ind1b
C18 to train
C20 to Ind2b
C21 to train
