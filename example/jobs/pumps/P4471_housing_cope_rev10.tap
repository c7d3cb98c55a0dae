G21 G90
G1 X122 F900
M30
