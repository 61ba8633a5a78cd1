  Assignment  m/min  Bales  Low  Bales R$  Income R$  Missed R$  Gap  Average R$       Pace
  usual           6      1    0      6.43      13.98       1.73  40%       12.34  OVER 3/10
  all             6      1    0      6.43      15.68       0.20  11%       13.67  OVER 3/10
* light           6      1    0      6.46      10.33       5.27  20%        9.81         ok
  usual          12      1    1      3.20      11.67       1.68  45%       11.71  OVER 4/10
  all            12      1    1      3.20      13.40       0.02  15%       13.05  OVER 4/10
  light          12      1    1      3.31       7.87       5.12  24%        9.22  OVER 1/10

Low: finished bales over their contamination limit, sold at the lower price.
Income: finished bales, plus what the started ones are worth.
Missed: saleable material in the rejects.
Gap: the busiest sorter's load less the least busy one's. 100% is a whole
shift at one's chosen pace.
Average: income per day checked. The recommendation goes by it.
Pace: days over it, of those checked. The other figures are the first day's.

"usual" isn't kept: someone exceeds their pace at every speed.

Recommended: "light" at 6 m/min
Of the plans above that keep everyone's pace, it shares the work most evenly
while giving up at most 2% of the best average income.

Station  Sorter  Materials  Picks  Load  Busiest minute
1        Rita    PET           43   43%        14 of 20
2        Zé      lata          23   23%         7 of 20

Material  Bales  Over limit  Bales R$  Started kg  Started R$  Started price
PET           1           0      6.46      0 of 2        0.52           full
papel         0           0      0.00      0 of 5        0.00           full
lata          0           0      0.00      0 of 1        3.35           full

Items    Fed  Right bin  Wrong bin  Rejects: in view  covered  On belt
PET       65         43          0                18        1        3
papel     29          0          0                23        2        4
lata      30         23          0                 3        1        3
rejeito   31          0          0                22        2        7

Income: R$ 10.33, of which R$ 6.46 is in finished bales.
Each sorter's equal share: R$ 5.16.
Missed in the rejects: R$ 5.27.

Everyone kept their pace on each day checked (seeds 1 to 10).
Another day may still exceed it. To try this plan on more, put it among
the file's assignments, and use show with other seeds.

{"name":"new","posts":[
  {"station":1,"sorter":"Rita","picks":["PET"]},
  {"station":2,"sorter":"Zé","picks":["lata"]}
]}
