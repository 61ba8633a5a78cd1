  Assignment      m/min  Bales  Low  Bales R$  Income R$  Missed R$  Gap  Average R$       Pace
  found: nearest      6      5    0     33.45      39.27       9.18  12%       35.64  OVER 6/10
  found: nearest     12      5    1     30.36      39.33       7.68  14%       36.14  OVER 7/10

Low: finished bales over their contamination limit, sold at the lower price.
Income: finished bales, plus what the started ones are worth.
Missed: saleable material in the rejects.
Gap: the busiest sorter's load less the least busy one's. 100% is a whole
shift at one's chosen pace.
Average: income per day checked. The recommendation goes by it.
Pace: days over it, of those checked. The other figures are the first day's.

No plan is recommended: in each one, somebody exceeds their chosen pace.
Try a lower feed_kg_per_hour, a slower belt, or stations that face each other,
so that two sorters can share a material.
Or ask who would keep a steady rhythm, and set their accepts_rhythm to true.
The search may have missed a plan. More --tries look further.
