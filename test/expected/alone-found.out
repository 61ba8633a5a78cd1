  Assignment     m/min  Bales  Low  Bales R$  Income R$  Missed R$  Gap  Average R$       Pace
  usual              6      1    0      6.46       6.98       8.09   0%        6.79  OVER 4/10
* found: income      6      0    0      0.00       3.06      11.65   0%        2.62         ok

Low: finished bales over their contamination limit, sold at the lower price.
Income: finished bales, plus what the started ones are worth.
Missed: saleable material in the rejects.
Gap: the busiest sorter's load less the least busy one's. 100% is a whole
shift at one's chosen pace.
Average: income per day checked. The recommendation goes by it.
Pace: days over it, of those checked. The other figures are the first day's.

Recommended: "found: income" at 6 m/min
Of the plans above that keep everyone's pace, it shares the work most evenly
while giving up at most 2% of the best average income.

Station  Sorter  Materials  Picks  Load  Busiest minute
1        Rita    lata          20   27%         8 of 15

Material  Bales  Over limit  Bales R$  Started kg  Started R$  Started price
PET           0           0      0.00      0 of 2        0.00           full
papel         0           0      0.00      0 of 5        0.00           full
lata          0           0      0.00      0 of 1        3.06           full

Items    Fed  Right bin  Wrong bin  Rejects: in view  covered  On belt
PET       65          0          0                56        2        7
papel     29          0          0                23        2        4
lata      30         20          0                 4        1        5
rejeito   31          0          0                22        2        7

Income: R$ 3.06, of which R$ 0.00 is in finished bales.
Each sorter's equal share: R$ 3.06.
Missed in the rejects: R$ 11.65.

Everyone kept their pace on each day checked (seeds 1 to 10).
Another day may still exceed it. To try this plan on more, put it among
the file's assignments, and use show with other seeds.

{"name":"new","posts":[
  {"station":1,"sorter":"Rita","picks":["lata"]}
]}
