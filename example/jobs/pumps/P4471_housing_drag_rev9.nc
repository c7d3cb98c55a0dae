G21 G90
G1 X140 F900
M30
