The command exited with 3. In 3.46s, 71 samples saw 16 processes, at a cost of 0.03s.

TIMELINE          |0s           |1s            |2s            |3s
build.sh          ···················································      0.00s
  (estimated)         ░░                                            ▒     ~0.04s
  early.pl        ▇███▄                                                    0.29s
  sleep               ·····································                0.00s
  gen.pl ×11                                               ··▂▁▁▁▁·▂·      0.04s
    (estimated)                                            ▒▓▓▓▓▓▓▓▓▒     ~0.58s
    perl ×2                                                 ·      ·       0.00s
· alive   ▁▄█ seen working   ░▒▓ estimated work below it   █ is 1 processor, ▓ may be more

BY PROGRAM  Processes   Seen  Brief children  Children's last moments  Share
gen.pl             11  0.04s          ~0.58s                   ~0.00s   ~65%
early.pl            1  0.29s          ~0.00s                   ~0.00s    31%
build.sh            1  0.00s          ~0.00s                   ~0.04s    ~4%
(2 others)          3  0.00s          ~0.00s                   ~0.00s     0%

gen.pl spent an estimated ~0.58s, ~61% of all the work, on children too brief to measure.
  Samples glimpsed gen.pl ×10, perl ×2.

THE SUM
Seen in samples    0.33s   35%
Estimated         ~0.62s  ~65%
Unexplained        0.01s
Reported at exit   0.96s
