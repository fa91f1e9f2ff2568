# A table with Gaussian's spellings. table.txt has more elements.
element H       1       0.31    1
element C       6       0.76    4
element N       7       0.71    4
element O       8       0.66    3

# A route's keyword has to be a whole name, so each spelling that you use needs a line.
setting method  rhf        closed-shell
setting method  b3lyp
setting method  ub3lyp
setting method  pbe1pbe
setting method  ccsd(t)
setting basis   6-31g*
setting basis   6-31g(d)
setting basis   6-31g(d,p)
setting basis   def2svp
setting basis   gen
setting basis   chkbasis

# A method that brings its own basis is listed as both.
setting method  pm6
setting basis   pm6
