  Assignment      m/min  Bales  Low  Bales R$  Income R$  Missed R$  Gap  Average R$        Pace
  full                6      1    0      6.43      17.69       4.07  15%       17.69  OVER 10/10
  light               6      1    0      6.43      15.61       6.21  31%       15.49   OVER 8/10
* full + rhythm       6      1    0      6.42      15.71       5.99   8%       15.78          ok
  light + rhythm      6      1    0      6.42      14.09       7.59  24%       14.29          ok
  full               12      1    0      6.42      18.21       4.05  17%       17.81  OVER 10/10
  light              12      1    0      6.42      16.00       6.39  31%       15.71   OVER 9/10
  full + rhythm      12      1    0      6.47      15.19       7.25   8%       14.59          ok
  light + rhythm     12      1    0      6.47      13.70       8.69  24%       13.49          ok

Low: finished bales over their contamination limit, sold at the lower price.
Income: finished bales, plus what the started ones are worth.
Missed: saleable material in the rejects.
Gap: the busiest sorter's load less the least busy one's. 100% is a whole
shift at one's chosen pace.
Average: income per day checked. The recommendation goes by it.
Pace: days over it, of those checked. The other figures are the first day's.

Recommended: "full + rhythm" at 6 m/min
Of the plans above that keep everyone's pace, it shares the work most evenly
while giving up at most 2% of the best average income.

Station  Sorter  Materials    Picks  Load  Busiest minute
1        Rita    PET             66   66%        19 of 20
2        Zé      papel, lata     63   74%        17 of 17

Sorter  Rhythm  Seconds apart  Let pass  Lost
Rita        20            3.0        11     9
Zé          17            3.6        13    13
Let pass: items that they left, to keep their rhythm.
Lost: those of them that ended in the rejects.

Material  Bales  Over limit  Bales R$  Started kg  Started R$  Started price
PET           1           0      6.42      1 of 2        4.13           full
papel         0           0      0.00      2 of 5        1.43           full
lata          0           0      0.00      0 of 1        3.73          lower

Items    Fed  Right bin  Wrong bin  Rejects: in view  covered  On belt
PET       97         65          1                27        1        3
papel     45         26          0                12        3        4
lata      46         36          1                 7        1        1
rejeito   54          0          0                42        5        7

Income: R$ 15.71, of which R$ 6.42 is in finished bales.
Each sorter's equal share: R$ 7.85.
Missed in the rejects: R$ 5.99.

Everyone has a rhythm, so nobody exceeds their pace on any day.

{"name":"new","posts":[
  {"station":1,"sorter":"Rita","picks":["PET"],"rhythm":20},
  {"station":2,"sorter":"Zé","picks":["papel","lata"],"rhythm":17}
]}
