  Assignment     m/min  Bales  Low  Bales R$  Income R$  Missed R$  Gap  Average R$  Pace
  found: income      6      1    0      6.45      11.26       3.73  18%        9.84    ok
* found: even        6      1    0      6.46       8.52       6.71   6%        7.74    ok

Low: finished bales over their contamination limit, sold at the lower price.
Income: finished bales, plus what the started ones are worth.
Missed: saleable material in the rejects.
Gap: the busiest sorter's load less the least busy one's. 100% is a whole
shift at one's chosen pace.
Average: income per day checked. The recommendation goes by it.
Pace: days over it, of those checked. The other figures are the first day's.

Recommended: "found: even" at 6 m/min
Of the plans above that keep everyone's pace, it shares the work most evenly
while giving up at most 30% of the best average income.

Station  Sorter  Materials  Picks  Load  Busiest minute
1        Rita    PET           43   22%        14 of 40
2        Zé      papel         28   16%        13 of 36

Material  Bales  Over limit  Bales R$  Started kg  Started R$  Started price
PET           1           0      6.46      0 of 2        0.52           full
papel         0           0      0.00      3 of 5        1.54           full
lata          0           0      0.00      0 of 1        0.00           full

Items    Fed  Right bin  Wrong bin  Rejects: in view  covered  On belt
PET       65         43          0                17        2        3
papel     29         27          0                 0        0        2
lata      30          0          0                23        0        7
rejeito   31          0          1                21        2        7

Income: R$ 8.52, of which R$ 6.46 is in finished bales.
Each sorter's equal share: R$ 4.26.
Missed in the rejects: R$ 6.71.

Everyone kept their pace on each day checked (seeds 1 to 3).
Another day may still exceed it. To try this plan on more, put it among
the file's assignments, and use show with other seeds.

{"name":"new","posts":[
  {"station":1,"sorter":"Rita","picks":["PET"]},
  {"station":2,"sorter":"Zé","picks":["papel"]}
]}
