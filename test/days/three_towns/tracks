Yard - Y 3000
Line0 Y W0 8000 road
Main0 W0 E0 600
Line1 E0 W1 24419 road
Pass0 W0 E0 600
Ind0a - E0 310
Ind0b W0 - 124
Main1 W1 E1 900
Line2 E1 W2 6016 road
Ind1a - E1 248
Ind1b - E1 62
Main2 W2 E2 900
Line3 E2 - 3000
Pass2 W2 E2 900
Ind2a - E2 248
Ind2b W2 - 124
Ind2c W2 - 186
