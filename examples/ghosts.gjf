#P B3LYP/Def2SVP

Water, with its partner as ghosts

0 1  ! fragments=2
O      0.000   0.000   0.000
H      0.960   0.000   0.000
H     -0.240   0.930   0.000
O-Bq   2.910   0.000   0.000
H-Bq   3.250  -0.470   0.760
H-Bq   3.250  -0.470  -0.760

