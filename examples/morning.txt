Released: 9
sample     result  instrument  controls at  minute  deadline  ml left
school     3.200   Alder       3 and 19     21      40        40
clinic     0.800   Alder       3 and 19     21      40        40
daycare    1.150   Alder       3 and 19     21      45        40
library    14.600  Birch       47 and 67    69      70        20
well 2     5.900   Birch       47 and 67    69      80        10
reservoir  0.300   Birch       33 and 47    49      90        35 to 50
tower      0.450   Birch       33 and 47    49      100       35 to 50
park       2.700   Birch       47 and 67    69      120       10
depot      8.100   Birch       22 and 33    34      120       20

Reruns: 7
sample     minute  deadline  from   to     why
library    21      70        Birch  Alder  restart
well 2     21      80        Birch  Alder  restart
reservoir  34      90        Cedar  Birch  report overdue
tower      34      100       Cedar  Birch  report overdue
library    49      70        Alder  Birch  failed control
well 2     49      80        Alder  Birch  failed control
park       49      120       Alder  Birch  failed control

Collect again: 2
sample   minute  deadline  ml left  why
well 1   19      70        5        too little left (restart on Birch)
hydrant  1       10        30       no instrument can finish in time
