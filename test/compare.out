  Assignment     m/min  Bales  Low  Bales R$  Income R$  Missed R$  Gap  Pace
  usual              6      6    0     14.64      30.62      17.92  50%    ok
  found: income      6      7    0     17.75      36.37      12.92  41%    ok
  found: even        6      7    0     16.94      35.65      13.75  34%    ok
  usual             10      7    1     16.21      32.96      17.35  54%  OVER
  found: income     10      7    1     16.27      32.50      20.32  33%    ok
  found: even       10      6    0     13.68      32.24      21.08  28%    ok
  usual             14      8    3     16.06      31.98      14.77  62%  OVER
  found: income     14      9    4     15.59      33.11      15.51  48%    ok
  usual             18      8    5     14.41      33.48      13.67  65%  OVER
* found: income     18     10    4     18.69      39.35      12.53  36%    ok
  usual             24      8    6     12.52      33.32      12.75  71%  OVER
  found: income     24      9    5     16.41      34.56      13.02  57%    ok

Low: bales over their contamination limit, sold at the lower price.
Income: finished bales, plus what the started ones are worth.
Missed: saleable material in the rejects.
Gap: the busiest sorter's load less the least busy one's. 100% is a whole
shift at one's chosen pace.

Recommended: "found: income" at 18 m/min
Of the plans above that keep everyone's pace, it shares the work most evenly
while giving up at most 2% of the best income.

Station  Sorter  Materials       Picks  Load  Busiest minute
1        Edna    filme              78   49%        28 of 32
2        João    papel              98   61%        25 of 32
3        Davi    papelão            81   51%        23 of 32
4        Bruno   papel, PEAD        59   37%        18 of 32
5        Ana     PET               117   73%        31 of 32
6        Cida    filme, latinha     83   64%        23 of 26

Material  Bales  Over limit  Bales R$  Started kg  Started R$
papelão       0           0      0.00   12 of 150        8.78
papel         0           0      0.00    6 of 120        3.34
PET           4           2      9.79      0 of 1        2.81
PEAD          3           1      6.29      0 of 1        0.12
filme         3           1      2.61      0 of 1        0.64
latinha       0           0      0.00     0 of 60        4.97

Items    Fed  Right bin  Wrong bin  Rejects: in view  covered  On belt
papelão   96         81          3                 4        4        4
papel    119        106          2                 5        3        3
PET      180        111          3                47        8       11
PEAD      51         43          3                 2        1        2
filme    129        113          2                 7        2        5
latinha   79         46          1                21        6        5
rejeito  119          0          2               106        2        9

Income: R$ 39.35, of which R$ 18.69 is in finished bales.
Each sorter's equal share: R$ 6.55.
Missed in the rejects: R$ 12.53.

Other days bring other items. To try this plan on them, put it among the file's
assignments, and use show with other seeds.

{"name":"new","posts":[
  {"station":1,"sorter":"Edna","picks":["filme"]},
  {"station":2,"sorter":"João","picks":["papel"]},
  {"station":3,"sorter":"Davi","picks":["papelão"]},
  {"station":4,"sorter":"Bruno","picks":["papel","PEAD"]},
  {"station":5,"sorter":"Ana","picks":["PET"]},
  {"station":6,"sorter":"Cida","picks":["filme","latinha"]}
]}
