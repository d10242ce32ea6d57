Start: 2027-01-08T09:12:00+0000
HOST: edge-dublin            Loss%   Snt   Last   Avg  Best  Wrst StDev
  1.|-- 10.0.0.1              0.0%    10    0.5   0.6   0.3   1.1   0.2
  2.|-- 192.0.2.65            0.0%    10    1.2   1.3   1.0   1.8   0.2
  3.|-- 198.51.100.25         0.0%    10    3.2   3.3   3.0   3.8   0.2
  4.|-- 198.51.100.18         0.0%    10   12.2  12.3  12.0  12.8   0.2
  5.|-- 203.0.113.1           0.0%    10   12.8  12.9  12.6  13.4   0.2
  6.|-- 203.0.113.10          0.0%    10   13.2  13.3  13.0  13.8   0.2
  7.|-- 203.0.113.80          0.0%    10   13.6  13.7  13.4  14.2   0.2
