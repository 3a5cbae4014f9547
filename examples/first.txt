# The bits of exponent and fraction, and the price of each operation.
format half    exponent=5 fraction=10  add=24 multiply=26  divide=90  convert=8
format single  exponent=8 fraction=23  add=90 multiply=160 divide=520 convert=14

system pair  # 4x + y = 1, and x + 3y = 2
  4 1 = 1
  1 3 = 2

system triple
  4 1 1 = 1
  1 3 1 = 2.5e-1
  1 1 5 = 2
