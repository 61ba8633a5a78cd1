"usual" at 12.5 m/min

Station  Sorter  Materials       Picks  Load  Busiest minute
1        Ana     papelão            62   39%        17 of 32
2        Bruno   papelão, papel    113   71%        31 of 32
3        Cida    PEAD               25   19%        12 of 26
4        Davi    PET               127   79%   OVER 34 of 32
5        Edna    filme              80   50%        31 of 32
6        João    latinha            54   34%        17 of 32

Material  Bales  Over limit  Bales R$  Started kg  Started R$  Started price
papelão       0           0      0.00   11 of 150        8.33           full
papel         0           0      0.00    5 of 120        2.93           full
PET           5           3     11.41      0 of 1        0.32           full
PEAD          1           0      2.48      0 of 1        0.85          lower
filme         2           0      2.24      0 of 1        0.21          lower
latinha       0           0      0.00     0 of 60        4.12          lower

Items    Fed  Right bin  Wrong bin  Rejects: in view  covered  On belt
papelão   96         77          2                 4        7        6
papel    119         94          2                 9        7        7
PET      180        122          2                31       15       10
PEAD      51         24          2                19        4        2
filme    129         79          3                25        6       16
latinha   79         53          0                 9        9        8
rejeito  119          0          1                99        7       12

Income: R$ 32.89, of which R$ 16.13 is in finished bales.
Each sorter's equal share: R$ 5.48.
Missed in the rejects: R$ 15.46.
