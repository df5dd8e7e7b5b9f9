# The tube with no source, before and after the run.
start  live  count
0      600   309
4000   300   141
