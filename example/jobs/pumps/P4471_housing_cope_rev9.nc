G21 G90
G1 X120 F900
M30
