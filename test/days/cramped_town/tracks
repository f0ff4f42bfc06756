Yard - Y 3000
Line0 Y W0 8000 road
Main0 W0 E0 900
Line1 E0 W1 6901 road
Ind0a - E0 310
Ind0b - E0 186
Ind0c W0 - 248
Main1 W1 E1 1500
Line2 E1 W2 12464 road
Ind1a - E1 186
Main2 W2 E2 400
Line3 E2 W3 22821 road
Pass2 W2 E2 400
Ind2a W2 - 124
Ind2b - E2 62
Main3 W3 E3 900
Line4 E3 W4 15328 road
Ind3a - E3 62
Ind3b W3 - 124
Ind3c W3 - 248
Main4 W4 E4 400
Line5 E4 - 200
Pass4 W4 E4 400
Ind4a - E4 248
Ind4b - E4 310
Ind4c W4 - 124
