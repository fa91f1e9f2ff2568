%chk=water.chk
#P B3LYP/6-31G(d,p) Opt

Water

0 1
O  0.0000   0.0000   0.1173
H  0.0000   0.7572  -0.4692
H  0.0000  -0.7572  -0.4692

--Link1--
%chk=water.chk
#P UB3LYP/Def2SVP Geom=Check

The cation

1 2  ! a doublet

