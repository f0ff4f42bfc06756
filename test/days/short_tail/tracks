Yard - Y 3000
Line0 Y W0 8000
Main0 W0 E0 900
Ind0a - E0 310
Ind0b - E0 186
Ind0c W0 - 248
Line2 E0 W2 20865
Main2 W2 E2 400
Pass2 W2 E2 400
Ind2a W2 - 124
Line4 E2 W4 39049
Main4 W4 E4 400
Line5 E4 - 200
Pass4 W4 E4 400
Ind4a - E4 248
Ind4b - E4 310
Ind4c W4 - 124
