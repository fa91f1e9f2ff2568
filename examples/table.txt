# A table to start from. Change it to suit your own cluster and chemistry.

# Covalent radii are in angstroms, after Cordero et al., Dalton Trans. (2008) 2832.
#       symbol  number  radius  most bonds
element H       1       0.31    1
element He      2       0.28    0
element Li      3       1.28    12
element Be      4       0.96    6
element B       5       0.84    6
element C       6       0.76    4
element N       7       0.71    4
element O       8       0.66    3
element F       9       0.57    1
element Ne      10      0.58    0
element Na      11      1.66    12
element Mg      12      1.41    12
element Al      13      1.21    6
element Si      14      1.11    6
element P       15      1.07    6
element S       16      1.05    6
element Cl      17      1.02    4
element Ar      18      1.06    0
element K       19      2.03    12
element Ca      20      1.76    12
element Sc      21      1.70    12
element Ti      22      1.60    12
element V       23      1.53    12
element Cr      24      1.39    12
element Mn      25      1.39    12
element Fe      26      1.32    12
element Co      27      1.26    12
element Ni      28      1.24    12
element Cu      29      1.32    12
element Zn      30      1.22    12
element Ga      31      1.22    6
element Ge      32      1.20    6
element As      33      1.19    6
element Se      34      1.20    6
element Br      35      1.20    6
element Kr      36      1.16    2
element Rb      37      2.20    12
element Sr      38      1.95    12
element Y       39      1.90    12
element Zr      40      1.75    12
element Nb      41      1.64    12
element Mo      42      1.54    12
element Tc      43      1.47    12
element Ru      44      1.46    12
element Rh      45      1.42    12
element Pd      46      1.39    12
element Ag      47      1.45    12
element Cd      48      1.44    12
element In      49      1.42    6
element Sn      50      1.39    6
element Sb      51      1.39    6
element Te      52      1.38    6
element I       53      1.39    7
element Xe      54      1.40    8

# A job's KIND=NAME has to be listed here. With no elements after it, a setting covers them all.
#       kind    name       limits
setting method  hf
setting method  rhf        closed-shell
setting method  uhf
setting method  b3lyp
setting method  pbe0
setting method  mp2
setting method  ccsd(t)
setting basis   sto-3g     H-I
setting basis   6-31g*     H-Kr
setting basis   cc-pvdz    H-Ar Ca-Kr
setting basis   def2-svp
setting basis   def2-tzvp
