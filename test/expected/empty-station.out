"all" at 7.5 m/min

Station  Sorter  Materials         Picks  Load  Busiest minute
2        Rita    PET, lata            77   39%        23 of 40
3        Zé      PET, papel, lata     39   65%   OVER 14 of 12

Material  Bales  Over limit  Bales R$  Started kg  Started R$  Started price
PET           1           1      3.25      1 of 2        5.46           full
papel         0           0      0.00      1 of 5        0.76           full
lata          0           0      0.00      0 of 1        3.66           full

Items    Fed  Right bin  Wrong bin  Rejects: in view  covered  On belt
PET       74         73          0                 0        0        1
papel     20         16          1                 2        0        1
lata      26         26          0                 0        0        0
rejeito   23          0          0                19        0        4

Income: R$ 13.13, of which R$ 3.25 is in finished bales.
Each sorter's equal share: R$ 6.56.
Missed in the rejects: R$ 0.09.
