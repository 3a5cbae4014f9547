# Temperatures along a rod that's heated at one end.
system rod
  2.1  -1   0   0   0   0   0   0   0   0   0   0 = 80.5
   -1 2.1  -1   0   0   0   0   0   0   0   0   0 = 2.1
    0  -1 2.1  -1   0   0   0   0   0   0   0   0 = 2.1
    0   0  -1 2.1  -1   0   0   0   0   0   0   0 = 2.1
    0   0   0  -1 2.1  -1   0   0   0   0   0   0 = 2.1
    0   0   0   0  -1 2.1  -1   0   0   0   0   0 = 2.1
    0   0   0   0   0  -1 2.1  -1   0   0   0   0 = 2.1
    0   0   0   0   0   0  -1 2.1  -1   0   0   0 = 2.1
    0   0   0   0   0   0   0  -1 2.1  -1   0   0 = 2.1
    0   0   0   0   0   0   0   0  -1 2.1  -1   0 = 2.1
    0   0   0   0   0   0   0   0   0  -1 2.1  -1 = 2.1
    0   0   0   0   0   0   0   0   0   0  -1 2.1 = 21

# Twelve sensors, each of which picks up a little of the others.
system crosstalk
   0.95  0.01 -0.02  0.02  0.02 -0.08 -0.09  0.06 -0.04 -0.05  0.09 -0.01 = -1.900
   0.06  1.00  0.03 -0.06  0.02  0.07  0.00  0.04  0.03 -0.08  0.05  0.02 = -2.775
  -0.04 -0.08  1.07  0.00  0.04  0.07  0.04  0.08 -0.02  0.05 -0.01  0.08 = 3.038
   0.07 -0.07 -0.07  0.94  0.08 -0.01  0.02 -0.04  0.00 -0.02 -0.03  0.02 = -2.613
   0.02  0.07  0.03  0.08  1.07  0.09  0.03 -0.06  0.06  0.08  0.07  0.01 = -3.126
   0.04 -0.05  0.06  0.01 -0.04  0.91  0.06  0.09 -0.07  0.05 -0.02 -0.06 = -0.648
  -0.04  0.05  0.07 -0.08  0.02 -0.08  1.04 -0.03  0.07  0.09  0.00  0.09 = 1.981
  -0.03 -0.08  0.02 -0.08 -0.05 -0.02  0.02  0.93 -0.08  0.07 -0.03  0.08 = -3.982
   0.07 -0.02 -0.01  0.00  0.03  0.02  0.01  0.02  1.09  0.00 -0.01  0.04 = -1.780
  -0.05 -0.04  0.09  0.00  0.01 -0.09 -0.02  0.01 -0.09  1.02  0.02 -0.08 = -1.662
   0.02 -0.01  0.03 -0.03  0.04  0.04 -0.09 -0.08  0.03  0.08  0.95 -0.01 = 3.335
   0.02 -0.03 -0.02 -0.03 -0.02  0.02 -0.04 -0.02  0.05 -0.09  0.01  1.05 = -0.616

# Three stiff springs, in newtons per meter.
system springs
  210000 -90000      0 = 0
  -90000 165000 -75000 = 120
       0 -75000  75000 = 350
