"shared" at 6 m/min

Station  Sorter  Materials  Picks  Load  Busiest minute
1        Rita    PET, lata     59   59%        13 of 20
2        Zé      PET           52   61%        17 of 17

Sorter  Rhythm  Seconds apart  Let pass  Lost
Rita        13            4.7        64    30
Let pass: items that they left, to keep their rhythm.
Lost: those of them that ended in the rejects.

Material  Bales  Over limit  Bales R$  Started kg  Started R$  Started price
PET           2           0     12.98      0 of 2        2.22           full
papel         0           0      0.00      0 of 5        0.00           full
lata          0           0      0.00      0 of 1        3.69           full

Items    Fed  Right bin  Wrong bin  Rejects: in view  covered  On belt
PET      121         90          0                 8       10       13
papel     47          0          0                40        4        3
lata      57         21          0                32        1        3
rejeito   60          0          0                45        8        7

Income: R$ 18.89, of which R$ 12.98 is in finished bales.
Each sorter's equal share: R$ 9.44.
Missed in the rejects: R$ 9.40.
