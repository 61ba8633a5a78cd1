  Assignment      m/min  Bales  Low  Bales R$  Income R$  Missed R$  Gap  Average R$      Pace
  full                6      2    0     13.04      21.86       6.83  22%       20.39  OVER 3/3
  light               6      2    0     13.04      19.51       9.15  28%       17.92  OVER 2/3
  full + rhythm       6      2    0     13.04      20.65       8.00   1%       18.81  OVER 1/3
  light + rhythm      6      2    0     13.04      19.51       9.15  28%       17.77  OVER 1/3

Low: finished bales over their contamination limit, sold at the lower price.
Income: finished bales, plus what the started ones are worth.
Missed: saleable material in the rejects.
Gap: the busiest sorter's load less the least busy one's. 100% is a whole
shift at one's chosen pace.
Average: income per day checked. The recommendation goes by it.
Pace: days over it, of those checked. The other figures are the first day's.

No plan is recommended: in each one, somebody exceeds their chosen pace.
Try a lower feed_kg_per_hour, a slower belt, or stations that face each other,
so that two sorters can share a material.
Or ask who would keep a steady rhythm, and set their accepts_rhythm to true.
The search may have missed a plan. More --tries look further.
