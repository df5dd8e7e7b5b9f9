# Ba-137m on a tube with a background of 0.5 counts a second.
start  live  count
0      120   159517
180    120   76772
360    120   35438
540    120   15838
720    120   7014
900    120   3195
1080   120   1470
1260   120   705
1440   120   311
1620   120   167
1800   120   114
1980   120   72
