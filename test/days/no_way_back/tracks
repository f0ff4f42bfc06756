Yard - A1 900
Line1 A1 W1 3000 road
Main1 W1 E1 1200
Pass1 W1 E1 1200
Spur1a W1 - 400
Spur1b E1 - 250
Spur1c W1 - 120
Line2 E1 W2 3000 road
Main2 W2 E2 800
Pass2 W2 E2 800
Spur2a E2 - 120
Line3 E2 W3 3000 road
Main3 W3 E3 1200
Spur3a - W3 120
Spur3b W3 - 180
East E3 - 900
