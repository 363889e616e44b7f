name = Plasma lipids
polarity = positive
precursor_tolerance = 80 ppm
fragment_tolerance = 10 ppm
retention = { start = 18 min, end = 30 s }
min_charge = 3
max_charge = 2

adducts = {
  include lists/mistakes.adducts
  include lists/negative.adducts
}
