{ name = [M+H]+, shift = 1.007276 }
{ name = [M+2H]2+, shift = 2.014553 Da, chrage = 2 }
