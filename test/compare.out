  Assignment  m/min  Bales  Low  Bales R$  Income R$  Missed R$  Gap  Pace
* usual           6      6    0     14.64      30.62      17.92  50%    ok
  usual          10      7    1     16.21      32.96      17.35  54%  OVER
  usual          14      8    3     16.06      31.98      14.77  62%  OVER
  usual          18      8    5     14.41      33.48      13.67  65%  OVER
  usual          24      8    6     12.52      33.32      12.75  71%  OVER

Low: bales over their contamination limit, sold at the lower price.
Income: finished bales, plus what the started ones are worth.
Missed: saleable material in the rejects.
Gap: the busiest sorter's load less the least busy one's. 100% is a whole
shift at one's chosen pace.

Recommended: usual at 6 m/min
Of the plans above that keep everyone's pace, it shares the work most evenly
while giving up at most 2% of the best income.

Station  Sorter  Materials       Picks  Load  Busiest minute
1        Ana     papelão            47   29%        14 of 32
2        Bruno   papelão, papel    100   63%        28 of 32
3        Cida    PEAD               17   13%        11 of 26
4        Davi    PET                87   54%        29 of 32
5        Edna    filme              65   41%        29 of 32
6        João    latinha            43   27%        14 of 32

Material  Bales  Over limit  Bales R$  Started kg  Started R$
papelão       0           0      0.00   10 of 150        7.05
papel         0           0      0.00    4 of 120        2.49
PET           3           0      9.82      0 of 1        1.68
PEAD          1           0      2.59      0 of 1        0.20
filme         2           0      2.23      0 of 1        0.03
latinha       0           0      0.00     0 of 60        4.53

Items    Fed  Right bin  Wrong bin  Rejects: in view  covered  On belt
papelão   96         65          0                 4       14       13
papel    119         80          1                11       14       13
PET      180         86          1                23       34       36
PEAD      51         17          1                14       12        7
filme    129         64          1                18       15       31
latinha   79         43          0                 6       10       20
rejeito  119          0          0                79       16       24

Income: R$ 30.62, of which R$ 14.64 is in finished bales.
Each sorter's equal share: R$ 5.10.
Missed in the rejects: R$ 17.92.
