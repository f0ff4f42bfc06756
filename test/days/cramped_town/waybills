C1 to train
C3 to train
C4 to train
C6 to Ind0a
C7 to Ind0a
C8 to Ind0a
C9 to train
C10 to train
C11 to train
C12 to Ind0b
C13 to Ind0b
C14 to train
C15 to train
C16 to Ind0c
C17 to train
C18 to train
C19 to train
C20 to train
C21 to Ind2a
C23 to train
C24 to Ind3b
C25 to Ind3b
C26 to train
C28 to Ind3c
C29 to Ind3c
C31 to train
C32 to train
C33 to train
C34 to Ind4a
C35 to train
C39 to train
C40 to train
