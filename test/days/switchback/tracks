Yard - A 1500
Line A W 12000
Main W M 300
Main2 M E 300
Pass W E 600
Lead2 E Y 250
Mill Y - 180
Lead M X 120
Tail X - 120
Dock - X 180
Spur - W 250
East E - 900
