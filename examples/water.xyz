3
Water charge=0 unpaired=0 method=b3lyp basis=def2-svp
O  0.0000   0.0000   0.1173
H  0.0000   0.7572  -0.4692
H  0.0000  -0.7572  -0.4692
