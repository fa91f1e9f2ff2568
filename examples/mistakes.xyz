4
Methyl radical, entered as a closed shell charge=0 unpaired=0
C   0.000   0.000   0.000
H   1.079   0.000   0.000
H  -0.540   0.934   0.000
H  -0.540  -9.340   0.000

3
Hydrogen iodide, with a line pasted twice charge=0 unpaired=1 basis=6-31g*
H   0.000   0.000   0.000
I   0.000   0.000   1.609
I   0.000   0.000   1.609
