-4.000 Mvar at 80% sun: offered
To the grid: 12.537 MW, -4.000 Mvar
Losses: 263.2 kW, 1197.3 kvar

Bus             kV      pu  Degrees
grid       131.530  0.9964     0.93
collector   32.711  0.9912     5.29
north       32.773  0.9931     5.43
south       33.214  1.0065     5.85
north-lv     0.681  0.9865     8.24
south-lv     0.690  0.9999     8.58

Branch        A from    A to  Loading  kW lost  kvar lost
main            57.8   228.2    66.0%     54.4     1059.8
north-tx       116.2  5557.2    69.9%     41.1      347.6
south-tx       114.6  5482.4    69.0%     40.3      339.7
north-feeder   115.3   116.2    35.2%     16.1     -181.6
south-feeder   112.9   114.6    76.4%    111.4     -368.2

Tap   Position
main        -1

Inverter     MW    Mvar       A
north-1   3.360  -0.701  2911.3
north-2   3.040  -0.701  2646.2
south-1   3.200  -0.701  2741.2
south-2   3.200  -0.701  2741.2

Disconnected: spare
