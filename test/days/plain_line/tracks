Yard - A1 3000
Line1 A1 W1 3000
Main1 W1 E1 800
Spur1a - W1 400
Line2 E1 W2 3000
Main2 W2 E2 800
Spur2a - W2 180
Spur2b - E2 250
Line3 E2 W3 6000
Main3 W3 E3 800
Spur3a - W3 120
Line4 E3 W4 6000
Main4 W4 E4 800
Pass4 W4 E4 800
Line5 E4 W5 3000
Main5 W5 E5 800
Pass5 W5 E5 800
Spur5a W5 - 180
Spur5b E5 - 120
Line6 E5 W6 12000
Main6 W6 E6 800
Pass6 W6 E6 800
Spur6a W6 - 250
Spur6b E6 - 180
Line7 E6 W7 6000
Main7 W7 E7 1200
Pass7 W7 E7 1200
Spur7a E7 - 120
Spur7b - E7 400
Line8 E7 W8 6000
Main8 W8 E8 800
Pass8 W8 E8 800
Spur8a E8 - 120
Spur8b - E8 120
Line9 E8 W9 12000
Main9 W9 E9 800
Pass9 W9 E9 800
Spur9a E9 - 120
Spur9b W9 - 120
East E9 - 1500
