  Assignment     m/min  Bales  Low  Bales R$  Income R$  Missed R$  Gap  Average R$      Pace
  usual              6      6    0     14.64      30.62      17.92  50%       30.62        ok
  found: income      6      7    0     17.05      33.54      15.41  52%       33.54        ok
  found: even        6      7    0     17.02      33.24      15.50  50%       33.24        ok
  usual             10      7    1     16.21      32.96      17.35  54%       32.96  OVER 1/1
  found: income     10      8    1     18.49      34.71      17.01  36%       34.71        ok
  usual             14      8    3     16.06      31.98      14.77  62%       31.98  OVER 1/1
  found: income     14      9    3     18.83      36.92      13.40  49%       36.92        ok
  found: even       14     10    3     20.03      36.65      11.78  39%       36.65        ok
  usual             18      8    5     14.41      33.48      13.67  65%       33.48  OVER 1/1
* found: income     18     10    4     18.76      39.66       9.53  31%       39.66        ok
  usual             24      8    6     12.52      33.32      12.75  71%       33.32  OVER 1/1
  found: income     24     11    5     20.77      39.62      11.51  40%       39.62        ok

Low: finished bales over their contamination limit, sold at the lower price.
Income: finished bales, plus what the started ones are worth.
Missed: saleable material in the rejects.
Gap: the busiest sorter's load less the least busy one's. 100% is a whole
shift at one's chosen pace.
Average: income per day checked. The recommendation goes by it.
Pace: days over it, of those checked. The other figures are the first day's.

Recommended: "found: income" at 18 m/min
Of the plans above that keep everyone's pace, it shares the work most evenly
while giving up at most 2% of the best average income.

Station  Sorter  Materials       Picks  Load  Busiest minute
1        Edna    filme, latinha    119   74%        32 of 32
2        Cida    papel              84   65%        22 of 26
3        Davi    papelão            80   50%        22 of 32
4        Bruno   papel, PEAD        72   45%        22 of 32
5        Ana     PET               119   74%        32 of 32
6        João    filme, latinha     69   43%        19 of 32

Material  Bales  Over limit  Bales R$  Started kg  Started R$  Started price
papelão       0           0      0.00   12 of 150        8.72           full
papel         0           0      0.00    6 of 120        3.32           full
PET           4           2      9.84      0 of 1        3.08           full
PEAD          3           1      6.29      0 of 1        0.12          lower
filme         3           1      2.63      0 of 1        0.29          lower
latinha       0           0      0.00     1 of 60        5.37          lower

Items    Fed  Right bin  Wrong bin  Rejects: in view  covered  On belt
papelão   96         80          3                 5        4        4
papel    119        105          3                 4        3        4
PET      180        113          4                45        7       11
PEAD      51         43          3                 2        1        2
filme    129        116          2                 4        2        5
latinha   79         68          1                 1        6        3
rejeito  119          0          2               106        2        9

Income: R$ 39.66, of which R$ 18.76 is in finished bales.
Each sorter's equal share: R$ 6.61.
Missed in the rejects: R$ 9.53.

Everyone kept their pace on each day checked (seed 1).
Another day may still exceed it. To try this plan on more, put it among
the file's assignments, and use show with other seeds.

{"name":"new","posts":[
  {"station":1,"sorter":"Edna","picks":["filme","latinha"]},
  {"station":2,"sorter":"Cida","picks":["papel"]},
  {"station":3,"sorter":"Davi","picks":["papelão"]},
  {"station":4,"sorter":"Bruno","picks":["papel","PEAD"]},
  {"station":5,"sorter":"Ana","picks":["PET"]},
  {"station":6,"sorter":"João","picks":["filme","latinha"]}
]}
