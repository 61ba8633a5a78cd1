  Assignment  m/min  Bales  Low  Bales R$  Income R$  Missed R$  Gap  Average R$  Pace
  New             6      1    0      6.43      13.98       1.73  19%       12.11    ok
* new2            6      1    0      6.43      15.68       0.20   3%       13.23    ok
  light           6      1    0      6.46      10.33       5.27   9%        9.68    ok
  New            12      1    1      3.20      11.67       1.68  22%       11.37    ok
  new2           12      1    1      3.20      13.40       0.02   5%       12.49    ok
  light          12      1    1      3.31       7.87       5.12  11%        8.89    ok

Low: finished bales over their contamination limit, sold at the lower price.
Income: finished bales, plus what the started ones are worth.
Missed: saleable material in the rejects.
Gap: the busiest sorter's load less the least busy one's. 100% is a whole
shift at one's chosen pace.
Average: income per day checked. The recommendation goes by it.
Pace: days over it, of those checked. The other figures are the first day's.

Recommended: "new2" at 6 m/min
Of the plans above that keep everyone's pace, it shares the work most evenly
while giving up at most 2% of the best average income.

Station  Sorter  Materials         Picks  Load  Busiest minute
1        Rita    PET, lata            64   32%        22 of 40
2        Zé      PET, papel, lata     53   29%        17 of 36

Material  Bales  Over limit  Bales R$  Started kg  Started R$  Started price
PET           1           0      6.43      1 of 2        3.70           full
papel         0           0      0.00      3 of 5        1.54           full
lata          0           0      0.00      0 of 1        4.01           full

Items    Fed  Right bin  Wrong bin  Rejects: in view  covered  On belt
PET       65         62          0                 0        1        2
papel     29         27          0                 0        0        2
lata      30         27          0                 0        0        3
rejeito   31          0          1                21        2        7

Income: R$ 15.68, of which R$ 6.43 is in finished bales.
Each sorter's equal share: R$ 7.84.
Missed in the rejects: R$ 0.20.

Everyone kept their pace on each day checked (seeds 1 to 3).
Another day may still exceed it. To try this plan on more, put it among
the file's assignments, and use show with other seeds.

{"name":"new3","posts":[
  {"station":1,"sorter":"Rita","picks":["PET","lata"]},
  {"station":2,"sorter":"Zé","picks":["PET","papel","lata"]}
]}
