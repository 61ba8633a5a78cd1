"all" at 12 m/min

Station  Sorter  Materials         Picks  Load  Busiest minute
1        Rita    PET, vidro, lata     58   29%        18 of 40
2        Zé      PET, papel, lata     57   32%        20 of 36

Material  Bales  Over limit  Bales R$  Started kg  Started R$  Started price
PET           1           1      3.24      1 of 2        3.40           full
vidro         0           0      0.00      0 of 5        0.00           full
papel         0           0      0.00      2 of 5        1.48           full
lata          0           0      0.00      0 of 1        4.08           full

Items    Fed  Right bin  Wrong bin  Rejects: in view  covered  On belt
PET       65         59          0                 4        1        1
vidro      0          0          0                 0        0        0
papel     29         26          0                 2        1        0
lata      30         28          0                 0        1        1
rejeito   31          0          2                23        1        5

Income: R$ 12.20, of which R$ 3.24 is in finished bales.
Each sorter's equal share: R$ 6.10.
Missed in the rejects: R$ 1.19.
