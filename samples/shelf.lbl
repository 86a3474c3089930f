L203,580,400                      ; 58 x 40 mm, at 203 dpi
M25,15 S11 T"{name}"
N S8 T"{size}"
M555,75 Ar S22 T"£{price}"        ; the price grows to the left
M40,215 Al H110 E"{ean}"
J0,120 S8 T"{ean}"
M565,190 R90 T"Aisle {aisle}"      ; down the right side
