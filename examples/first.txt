Released: 2
sample  result  instrument  controls at  minute  deadline  ml left
school  3.200   Birch       14 and 24    25      60        30
tower   0.450   Birch       4 and 14     15      90        40

Reruns: 1
sample  minute  deadline  from   to     why
school  15      60        Alder  Birch  failed control

Collect again: 1
sample  minute  deadline  ml left  why
well    15      60        5        too little left (failed control on Alder)
