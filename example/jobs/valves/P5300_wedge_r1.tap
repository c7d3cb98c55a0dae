G21 G90
G1 X30 F900
M30
