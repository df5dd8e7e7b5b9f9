parameter        estimate  standard error  unit
initial rate      49945.8             147  1/s
half-life         153.214           0.185  s
dead time     3.97024e-06        7.25e-08  s

The initial rate is the true rate at 0 s.
The condition number is 286.5, and the limit is 1000000.
The deviance is 6.32, with 7 degrees of freedom.

start  live    count    expected  residual
    0    60  2233931  2234399.51     -0.31
   90    60  1566118  1564814.31      1.04
  180    60  1077832  1078996.51     -1.12
  270    60   736413   735774.91      0.74
  360    60   497423   497836.04     -0.59
  450    60   334661   335039.91     -0.65
  540    60   225348   224656.27      1.46
  630    60   150150   150268.09     -0.30
  720    60   100183   100344.32     -0.51
  810    60    67003    66932.14      0.27
