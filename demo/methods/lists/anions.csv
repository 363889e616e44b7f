name,shift (Da),charge,# source
[M-H]-,-1.007276,,
[M+Cl]-,34.969402,,"Smith, 2010"
[M-2H]2-,-2014.553 mDa,2,
