  Assignment  m/min  Bales  Low  Bales R$  Income R$  Missed R$  Gap  Pace
  usual           6      1    0      6.40      11.13       1.48  23%    ok
  all             6      1    0      6.40      12.26       0.29  11%    ok
  light           6      1    0      6.43       9.33       3.16  11%    ok
* usual          12      1    0      6.40      11.22       1.52  25%    ok
  all            12      1    0      6.40      12.35       0.27  12%    ok
  light          12      1    0      6.42       9.43       3.34  11%    ok

Low: finished bales over their contamination limit, sold at the lower price.
Income: finished bales, plus what the started ones are worth.
Missed: saleable material in the rejects.
Gap: the busiest sorter's load less the least busy one's. 100% is a whole
shift at one's chosen pace.
Pace: days over it, of those checked. The other figures are the first day's.

Recommended: "usual" at 12 m/min
You asked to keep this assignment. It gives up at most 8.5% of the income of
"all" at 6 m/min, which would be recommended otherwise.

Station  Sorter  Materials  Picks  Load  Busiest minute
1        Rita    PET, lata     65   33%        20 of 40
2        Zé      PET, lata     15    8%         6 of 36

Material  Bales  Over limit  Bales R$  Started kg  Started R$  Started price
PET           1           0      6.40      0 of 2        2.06           full
papel         0           0      0.00      0 of 5        0.00           full
lata          0           0      0.00      0 of 1        2.76          lower

Items    Fed  Right bin  Wrong bin  Rejects: in view  covered  On belt
PET       58         55          2                 0        0        1
papel     25          0          0                22        1        2
lata      26         23          0                 2        0        1
rejeito   32          0          0                29        1        2

Income: R$ 11.22, of which R$ 6.40 is in finished bales.
Each sorter's equal share: R$ 5.61.
Missed in the rejects: R$ 1.52.

Everyone kept their pace on each day checked (seeds 2 to 11).
Another day may still exceed it. To try this plan on more, put it among
the file's assignments, and use show with other seeds.

{"name":"new","posts":[
  {"station":1,"sorter":"Rita","picks":["PET","lata"]},
  {"station":2,"sorter":"Zé","picks":["PET","lata"]}
]}
