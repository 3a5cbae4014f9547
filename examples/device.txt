# Made-up cycle counts for a small processor with no floating-point unit.
format bfloat  exponent=8  fraction=7   add=20   multiply=16   divide=60    convert=6
format half    exponent=5  fraction=10  add=24   multiply=26   divide=90    convert=8
format single  exponent=8  fraction=23  add=90   multiply=160  divide=520   convert=14
format double  exponent=11 fraction=52  add=190  multiply=620  divide=2400  convert=24
