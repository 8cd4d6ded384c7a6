
Sun            Mvar      MW  kW lost  Limited by
0%    from   -8.063  -0.100     99.6  inverter Mvar limits, inverters asleep
        to    7.780  -0.099     98.8  inverter Mvar limits, inverters asleep
10%   from  -11.202   1.410    190.3  inverter Mvar limits
        to    9.982   1.422    178.4  inverter Mvar limits
20%   from  -11.278   2.999    200.8  inverter Mvar limits
        to    9.918   3.013    187.4  inverter Mvar limits
30%   from  -11.409   4.581    218.9  inverter Mvar limits
        to    9.808   4.597    202.7  inverter Mvar limits
40%   from  -11.595   6.155    244.5  inverter Mvar limits
        to    9.651   6.176    224.3  inverter Mvar limits
50%   from  -11.836   7.722    277.6  inverter Mvar limits
        to    9.448   7.748    252.1  inverter Mvar limits
60%   from  -12.132   9.282    318.2  inverter Mvar limits
        to    9.199   9.314    286.2  inverter Mvar limits
70%   from  -12.485  10.834    366.5  inverter Mvar limits
        to    8.904  10.873    326.6  inverter Mvar limits
80%   from  -12.894  12.378    422.4  inverter Mvar limits
        to    8.562  12.427    373.3  inverter Mvar limits
90%   from  -11.099  13.972    428.0  current in south-feeder
        to    7.710  13.990    409.5  inverter ratings, inverter Mvar limits
100%  from   -8.355  15.572    428.1  current in south-feeder
        to   -8.257  15.574    425.7  current in south-feeder
      from   -8.035  15.571    429.4  current in south-feeder
        to    4.896  15.587    412.7  inverter ratings

Disconnected: spare

100% ·············░░█████████████████████████░····················
 90% ········░████████████████████████████████████░···············
 80% ····░██████████████████████████████████████████░·············
 70% ·····░██████████████████████████████████████████░············
 60% ······░█████████████████████████████████████████░············
 50% ······░██████████████████████████████████████████░···········
 40% ·······░█████████████████████████████████████████░···········
 30% ·······░██████████████████████████████████████████░··········
 20% ·······░██████████████████████████████████████████░··········
 10% ········░█████████████████████████████████████████░··········
  0% ··············░███████████████████████████████░··············
     ┬─────────┬─────────┬─────────┬─────────┬─────────┬─────────┬
    -15       -10       -5         0         5        10        15 Mvar
     absorbing       █ offered   ░ partly offered        supplying
