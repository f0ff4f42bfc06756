# name  west  east  feet
Yard    -     A      500
Line1   A     B     9000  road
Main1   B     C      300
Dock    B     -      100
Line2   C     D     7000  road
Main2   D     E      300
Pass2   D     E      300
East    E     -      500
