# The lipid method, with a tighter tolerance and a longer run
include lipids.method
override precursor_tolerance = 3 ppm
override retention = { start = 30 s, end = 25 min }
