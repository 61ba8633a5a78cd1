  Assignment     m/min  Bales  Low  Bales R$  Income R$  Missed R$  Gap  Average R$      Pace
  usual             10      0    0      0.00      42.26      14.17  80%       42.26  OVER 1/1
* found: income     10      0    0      0.00      58.43       3.01  15%       58.43        ok

Low: finished bales over their contamination limit, sold at the lower price.
Income: finished bales, plus what the started ones are worth.
Missed: saleable material in the rejects.
Gap: the busiest sorter's load less the least busy one's. 100% is a whole
shift at one's chosen pace.
Average: income per day checked. The recommendation goes by it.
Pace: days over it, of those checked. The other figures are the first day's.

Recommended: "found: income" at 10 m/min
Of the plans above that keep everyone's pace, it shares the work most evenly
while giving up at most 2% of the best average income.

Station  Sorter  Materials             Picks  Load  Busiest minute
1        Edna    PET                     109   68%        32 of 32
2        Cida    papelão, PEAD            86   66%        25 of 26
3        Ana     papelão, papel, PEAD    100   63%        29 of 32
4        Davi    papel, filme            106   66%        32 of 32
5        João    papelão, PET, filme      94   59%        29 of 32
6        Bruno   PET, PEAD, latinha       85   53%        27 of 32

Material  Bales  Over limit  Bales R$  Started kg  Started R$  Started price
papelão       0           0      0.00   14 of 150        9.92           full
papel         0           0      0.00    5 of 120        2.50           full
PET           0           0      0.00     8 of 80       26.45           full
PEAD          0           0      0.00     4 of 80       10.09           full
filme         0           0      0.00     2 of 80        2.86           full
latinha       0           0      0.00     0 of 60        6.61           full

Items    Fed  Right bin  Wrong bin  Rejects: in view  covered  On belt
papelão  105         94          1                 1        1        8
papel     98         78          1                 5        6        8
PET      223        198          1                 0        9       15
PEAD      69         58          1                 0        3        7
filme    113         88          2                 2        8       13
latinha   67         53          3                 3        2        6
rejeito  134          0          2               107        8       17

Income: R$ 58.43, of which R$ 0.00 is in finished bales.
Each sorter's equal share: R$ 9.73.
Missed in the rejects: R$ 3.01.

Everyone kept their pace on each day checked (seed 2).
Another day may still exceed it. To try this plan on more, put it among
the file's assignments, and use show with other seeds.

{"name":"new","posts":[
  {"station":1,"sorter":"Edna","picks":["PET"]},
  {"station":2,"sorter":"Cida","picks":["papelão","PEAD"]},
  {"station":3,"sorter":"Ana","picks":["papelão","papel","PEAD"]},
  {"station":4,"sorter":"Davi","picks":["papel","filme"]},
  {"station":5,"sorter":"João","picks":["papelão","PET","filme"]},
  {"station":6,"sorter":"Bruno","picks":["PET","PEAD","latinha"]}
]}
