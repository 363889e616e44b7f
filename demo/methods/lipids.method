# Plasma lipids on the C18 column
name = Plasma lipids
polarity = positive
precursor_tolerance = 5 ppm
fragment_tolerance = 0.01 Da
retention = { start = 30 s, end = 18 min }
max_charge = 2

adducts = {
  include lists/positive.adducts
  { name = [M+2H]2+, shift = 2.014553 Da, charge = 2 }
}
