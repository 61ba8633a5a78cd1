  Assignment  m/min  Bales  Low  Bales R$  Income R$  Missed R$  Gap  Average R$  Pace
  usual           6      1    0      6.46      13.70       1.90  23%       11.85    ok
  all             6      1    0      6.55      15.35       0.38   6%       13.15    ok
  light           6      1    0      6.60      10.99       4.61  11%        9.62    ok
  usual          12      1    0      6.40      13.64       2.32  23%       11.95    ok
* all            12      1    0      6.40      15.20       0.76   6%       13.30    ok
  light          12      1    0      6.52      10.91       4.81  11%        9.80    ok

Low: finished bales over their contamination limit, sold at the lower price.
Income: finished bales, plus what the started ones are worth.
Missed: saleable material in the rejects.
Gap: the busiest sorter's load less the least busy one's. 100% is a whole
shift at one's chosen pace.
Average: income per day checked. The recommendation goes by it.
Pace: days over it, of those checked. The other figures are the first day's.

Recommended: "all" at 12 m/min
Of the plans above that keep everyone's pace, it shares the work most evenly
while giving up at most 2% of the best average income.

Station  Sorter  Materials         Picks  Load  Busiest minute
1        Rita    PET, lata            68   34%        22 of 40
2        Zé      PET, papel, lata     50   28%        15 of 36

Material  Bales  Over limit  Bales R$  Started kg  Started R$  Started price
PET           1           0      6.40      0 of 2        3.13           full
papel         0           0      0.00      3 of 5        1.56           full
lata          0           0      0.00      0 of 1        4.11           full

Items    Fed  Right bin  Wrong bin  Rejects: in view  covered  On belt
PET       64         59          0                 2        0        3
papel     41         31          0                 7        0        3
lata      28         28          0                 0        0        0
rejeito   27          0          0                26        0        1

Income: R$ 15.20, of which R$ 6.40 is in finished bales.
Each sorter's equal share: R$ 7.60.
Missed in the rejects: R$ 0.76.

Everyone kept their pace on each day checked (seeds 5 to 14).
Another day may still exceed it. To try this plan on more, put it among
the file's assignments, and use show with other seeds.

{"name":"new","posts":[
  {"station":1,"sorter":"Rita","picks":["PET","lata"]},
  {"station":2,"sorter":"Zé","picks":["PET","papel","lata"]}
]}
