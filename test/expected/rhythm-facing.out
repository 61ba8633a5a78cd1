"facing" at 12 m/min

Station  Sorter  Materials         Picks  Load  Busiest minute
1        Zé      PET, papel, lata     75   88%        17 of 17
2        Rita    PET, papel          117   59%        29 of 40

Sorter  Rhythm  Seconds apart  Let pass  Lost
Zé          17            3.6        83    34
Rita        40            1.8         0     0
Let pass: items that they left, to keep their rhythm.
Lost: those of them that ended in the rejects.

Material  Bales  Over limit  Bales R$  Started kg  Started R$  Started price
PET           3           1     16.17      0 of 2        0.95           full
papel         0           0      0.00      4 of 5        2.27           full
lata          0           0      0.00      0 of 1        3.58           full

Items    Fed  Right bin  Wrong bin  Rejects: in view  covered  On belt
PET      136        121          0                10        2        3
papel     57         44          1                10        0        2
lata      52         25          0                25        2        0
rejeito   68          0          1                60        1        6

Income: R$ 22.97, of which R$ 16.17 is in finished bales.
Each sorter's equal share: R$ 11.48.
Missed in the rejects: R$ 5.61.
