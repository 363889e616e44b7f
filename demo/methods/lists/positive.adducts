{ name = [M+H]+, shift = 1.007276 Da }
{ name = [M+NH4]+, shift = 18.033826 Da }
{ name = [M+Na]+, shift = 22.989221 Da }
