  Assignment     m/min  Bales  Low  Bales R$  Income R$  Missed R$  Gap  Average R$  Pace
  found: income      6      2    0     10.23      15.06      28.85  49%       13.11    ok
* found: income     12      2    0     10.16      17.17      30.81  48%       14.43    ok

Low: finished bales over their contamination limit, sold at the lower price.
Income: finished bales, plus what the started ones are worth.
Missed: saleable material in the rejects.
Gap: the busiest sorter's load less the least busy one's. 100% is a whole
shift at one's chosen pace.
Average: income per day checked. The recommendation goes by it.
Pace: days over it, of those checked. The other figures are the first day's.

Recommended: "found: income" at 12 m/min
Of the plans above that keep everyone's pace, it shares the work most evenly
while giving up at most 2% of the best average income.

Station  Sorter  Materials  Picks  Load  Busiest minute
1        Zé      papel         26   20%        10 of 26
2        Ana     lata          88   68%        23 of 26
3        Rita    papel         49   38%        14 of 26

Material  Bales  Over limit  Bales R$  Started kg  Started R$  Started price
PET           0           0      0.00      0 of 2        0.00           full
papel         1           0      2.53      2 of 5        1.44           full
lata          1           0      7.63      0 of 1        5.57           full

Items    Fed  Right bin  Wrong bin  Rejects: in view  covered  On belt
PET      196          0          1               166       11       18
papel     80         73          0                 2        4        1
lata      97         88          0                 7        1        1
rejeito  103          0          1                92        6        4

Income: R$ 17.17, of which R$ 10.16 is in finished bales.
Each sorter's equal share: R$ 5.72.
Missed in the rejects: R$ 30.81.

Everyone kept their pace on each day checked (seeds 1 to 10).
Another day may still exceed it. To try this plan on more, put it among
the file's assignments, and use show with other seeds.

{"name":"new","posts":[
  {"station":1,"sorter":"Zé","picks":["papel"]},
  {"station":2,"sorter":"Ana","picks":["lata"]},
  {"station":3,"sorter":"Rita","picks":["papel"]}
]}
