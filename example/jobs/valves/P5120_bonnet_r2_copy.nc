G21 G90
G1 X60 F900
M30
