6
Methanol, copied from a program that prints bohr charge=0 unpaired=0
C  -0.0880   1.2530   0.0000
O  -0.0880  -1.4310   0.0000
H  -2.0570   1.8430   0.0000
H   0.8280   2.0350   1.6820
H   0.8280   2.0350  -1.6820
H   1.6340  -1.9940   0.0000
