"cans" at 12 m/min

Station  Sorter  Materials  Picks  Load  Busiest minute
1        Rita    lata          54    2%         4 of 40
2        Zé      lata          21    1%         3 of 36

Material  Bales  Over limit  Bales R$  Started kg  Started R$  Started price
lata          3           3     15.87      0 of 1        2.06          lower
71% of the weight in the lata bins is something else. A buyer may refuse it.

Items    Fed  Right bin  Wrong bin  Rejects: in view  covered  On belt
lata      53         52          0                 0        1        0
rejeito  992          0         23               947       16        6

Income: R$ 17.93, of which R$ 15.87 is in finished bales.
Each sorter's equal share: R$ 8.96.
Missed in the rejects: R$ 0.21.
