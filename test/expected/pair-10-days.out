  Assignment  m/min  Bales  Low  Bales R$  Income R$  Missed R$  Gap  Average R$       Pace
  full            6      1    0      6.43      10.46       1.97   5%       10.77  OVER 2/10
* light           6      1    0      6.43       9.33       3.16  21%        9.58         ok
  full           12      1    0      6.42      10.56       2.09   7%       10.57  OVER 2/10
  light          12      1    0      6.42       9.43       3.34  19%        9.35  OVER 1/10

Low: finished bales over their contamination limit, sold at the lower price.
Income: finished bales, plus what the started ones are worth.
Missed: saleable material in the rejects.
Gap: the busiest sorter's load less the least busy one's. 100% is a whole
shift at one's chosen pace.
Average: income per day checked. The recommendation goes by it.
Pace: days over it, of those checked. The other figures are the first day's.

Recommended: "light" at 6 m/min
Of the plans above that keep everyone's pace, it shares the work most evenly
while giving up at most 2% of the best average income.

Station  Sorter  Materials  Picks  Load  Busiest minute
1        Rita    PET           46   46%        16 of 20
2        Zé      lata          21   25%         9 of 17

Material  Bales  Over limit  Bales R$  Started kg  Started R$  Started price
PET           1           0      6.43      0 of 2        0.64           full
papel         0           0      0.00      0 of 5        0.00           full
lata          0           0      0.00      0 of 1        2.26          lower

Items    Fed  Right bin  Wrong bin  Rejects: in view  covered  On belt
PET       58         46          1                 9        0        2
papel     25          0          0                20        2        3
lata      26         20          0                 3        1        2
rejeito   32          0          0                27        1        4

Income: R$ 9.33, of which R$ 6.43 is in finished bales.
Each sorter's equal share: R$ 4.66.
Missed in the rejects: R$ 3.16.

Everyone kept their pace on each day checked (seeds 2 to 11).
Another day may still exceed it. To try this plan on more, put it among
the file's assignments, and use show with other seeds.

{"name":"new","posts":[
  {"station":1,"sorter":"Rita","picks":["PET"]},
  {"station":2,"sorter":"Zé","picks":["lata"]}
]}
