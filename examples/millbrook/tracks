# name  west  east  clear length in feet
West    -     A     1200
Main    A     B      300
Siding  A     B      300
East    B     -     1200
Mill    -     B      110
Dock    A     -       80
