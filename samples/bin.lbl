L300,500,250                      ; 50 x 25 mm, at 300 dpi
M250,15 Ac S8 T"{name}"
M250,70 W3 H100 C"{sku}"
J0,115 T"{sku}"
M15,230 R270 Al S10 T"Aisle {aisle}"
