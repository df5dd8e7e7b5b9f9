# Simulated: 50,000 counts a second at first, a half-life of 153.1 s and a dead time of 4 us.
start  live  count
0      60    2233931
90     60    1566118
180    60    1077832
270    60    736413
360    60    497423
450    60    334661
540    60    225348
630    60    150150
720    60    100183
810    60    67003
