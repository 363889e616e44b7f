# Fatty acids, with the adducts from the lab's spreadsheet
name = Fatty acids
polarity = negative
precursor_tolerance = 5 ppm
fragment_tolerance = 10 mDa
retention = { start = 1 min, end = 12 min }
max_charge = 2

adducts = {
  include lists/anions.csv
}
