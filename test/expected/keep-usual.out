  Assignment  m/min  Bales  Low  Bales R$  Income R$  Missed R$  Gap  Average R$  Pace
* usual           6      1    0      6.51      11.24       1.33  23%       11.99    ok
  all             6      1    0      6.51      11.75       0.12   9%       13.30    ok
  light           6      0    0      0.00       9.39       3.01   9%        9.64    ok
  usual          12      1    0      6.53      11.23       1.57  23%       11.70    ok
  all            12      1    0      6.53      11.74       0.36   9%       13.04    ok
  light          12      0    0      0.00       9.39       3.25   9%        9.42    ok

Low: finished bales over their contamination limit, sold at the lower price.
Income: finished bales, plus what the started ones are worth.
Missed: saleable material in the rejects.
Gap: the busiest sorter's load less the least busy one's. 100% is a whole
shift at one's chosen pace.
Average: income per day checked. The recommendation goes by it.
Pace: days over it, of those checked. The other figures are the first day's.

Recommended: "usual" at 6 m/min
You asked to keep this assignment. It gives up at most 9.85% of the average income of
"all" at 6 m/min, which would be recommended otherwise.

Station  Sorter  Materials  Picks  Load  Busiest minute
1        Rita    PET, lata     59   30%        17 of 40
2        Zé      PET, lata     13    7%         5 of 36

Material  Bales  Over limit  Bales R$  Started kg  Started R$  Started price
PET           1           0      6.51      0 of 2        0.56           full
papel         0           0      0.00      0 of 5        0.00           full
lata          0           0      0.00      0 of 1        4.17           full

Items    Fed  Right bin  Wrong bin  Rejects: in view  covered  On belt
PET       47         46          0                 0        0        1
papel     27          0          0                27        0        0
lata      28         25          1                 0        0        2
rejeito   34          0          0                28        1        5

Income: R$ 11.24, of which R$ 6.51 is in finished bales.
Each sorter's equal share: R$ 5.62.
Missed in the rejects: R$ 1.33.

Everyone kept their pace on each day checked (seeds 3 to 12).
Another day may still exceed it. To try this plan on more, put it among
the file's assignments, and use show with other seeds.

{"name":"new","posts":[
  {"station":1,"sorter":"Rita","picks":["PET","lata"]},
  {"station":2,"sorter":"Zé","picks":["PET","lata"]}
]}
