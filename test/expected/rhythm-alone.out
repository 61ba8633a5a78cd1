  Assignment     m/min  Bales  Low  Bales R$  Income R$  Missed R$  Gap  Average R$  Pace
* found: income      6      1    0      6.41       6.41       8.66   0%        6.31    ok

Low: finished bales over their contamination limit, sold at the lower price.
Income: finished bales, plus what the started ones are worth.
Missed: saleable material in the rejects.
Gap: the busiest sorter's load less the least busy one's. 100% is a whole
shift at one's chosen pace.
Average: income per day checked. The recommendation goes by it.
Pace: days over it, of those checked. The other figures are the first day's.

Recommended: "found: income" at 6 m/min
Of the plans above that keep everyone's pace, it shares the work most evenly
while giving up at most 2% of the best average income.

Station  Sorter  Materials  Picks  Load  Busiest minute
1        Rita    PET           39   52%        12 of 15

Sorter  Rhythm  Seconds apart  Let pass  Lost
Rita        15            4.0         4     4
Let pass: items that they left, to keep their rhythm.
Lost: those of them that ended in the rejects.

Material  Bales  Over limit  Bales R$  Started kg  Started R$  Started price
PET           1           0      6.41      0 of 2        0.00           full
papel         0           0      0.00      0 of 5        0.00           full
lata          0           0      0.00      0 of 1        0.00           full

Items    Fed  Right bin  Wrong bin  Rejects: in view  covered  On belt
PET       65         39          0                21        2        3
papel     29          0          0                23        2        4
lata      30          0          0                22        1        7
rejeito   31          0          0                22        2        7

Income: R$ 6.41, of which R$ 6.41 is in finished bales.
Each sorter's equal share: R$ 6.41.
Missed in the rejects: R$ 8.66.

Everyone has a rhythm, so nobody exceeds their pace on any day.

{"name":"new","posts":[
  {"station":1,"sorter":"Rita","picks":["PET"],"rhythm":15}
]}
