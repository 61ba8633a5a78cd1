  Assignment  m/min  Bales  Low  Bales R$  Income R$  Missed R$  Gap  Average R$  Pace
  usual          12      1    1      3.33       8.84       4.62  17%        7.92    ok
* all            12      1    1      3.21       9.68       1.32   5%        8.60    ok
  light          12      1    1      3.23       6.60       7.99   9%        6.21    ok

Low: finished bales over their contamination limit, sold at the lower price.
Income: finished bales, plus what the started ones are worth.
Missed: saleable material in the rejects.
Gap: the busiest sorter's load less the least busy one's. 100% is a whole
shift at one's chosen pace.
Average: income per day checked. The recommendation goes by it.
Pace: days over it, of those checked. The other figures are the first day's.

Recommended: "all" at 12 m/min
Of the plans above that keep everyone's pace, it shares the work most evenly
while giving up at most 2% of the best average income.

Station  Sorter  Materials         Picks  Load  Busiest minute
1        Rita    PET, lata            59   30%        18 of 40
2        Zé      PET, papel, lata     63   35%        21 of 36

Material  Bales  Over limit  Bales R$  Started kg  Started R$  Started price
PET           1           1      3.21      1 of 2        2.12          lower
papel         0           0      0.00      3 of 5        0.68          lower
lata          0           0      0.00      0 of 1        3.67          lower
41% of the weight in the PET bins is something else. A buyer may refuse it.
39% of the weight in the papel bins is something else. A buyer may refuse it.
50% of the weight in the lata bins is something else. A buyer may refuse it.

Items    Fed  Right bin  Wrong bin  Rejects: in view  covered  On belt
PET       65         39         20                 5        0        1
papel     29         19          6                 4        0        0
lata      30         18          9                 0        1        2
rejeito   31          0         11                17        0        3

Income: R$ 9.68, of which R$ 3.21 is in finished bales.
Each sorter's equal share: R$ 4.84.
Missed in the rejects: R$ 1.32.

Everyone kept their pace on each day checked (seeds 1 to 2).
Another day may still exceed it. To try this plan on more, put it among
the file's assignments, and use show with other seeds.

{"name":"new","posts":[
  {"station":1,"sorter":"Rita","picks":["PET","lata"]},
  {"station":2,"sorter":"Zé","picks":["PET","papel","lata"]}
]}
