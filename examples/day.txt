Released: 7
sample     result  instrument  controls at  minute  deadline  ml left
school     3.200   Alder       3 and 16     18      60        40
clinic     0.800   Alder       3 and 16     18      60        40
daycare    1.150   Birch       46 and 85    86      180       40
well 1     6.400   Birch       169 and 200  202     300       0
well 2     5.900   Alder       262 and 274  275     360       20
reservoir  0.300   Alder       262 and 274  275     360       40
tower      0.450   Alder       446 and 457  459     480       50

Reruns: 2
sample     minute  deadline  from   to     why
well 2     263     360       Birch  Alder  failed control
reservoir  263     360       Birch  Alder  failed control

Collect again: 1
sample  minute  deadline  ml left  why
farm    400     400       50       not here by the deadline

Failed controls: 2
instrument  last passed  failed at  result  times  passed again  pulled back
Alder       102          145        12.500  39     262           0
Birch       242          257        8.500   6      281           2
