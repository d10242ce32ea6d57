Start: 2027-01-08T09:12:00+0000
HOST: edge-prague            Loss%   Snt   Last   Avg  Best  Wrst StDev
  1.|-- 192.168.1.1           0.0%    10    0.7   0.8   0.5   1.3   0.2
  2.|-- 192.0.2.34            0.0%    10    1.4   1.5   1.2   2.0   0.2
  3.|-- 198.51.100.3          0.0%    10    8.2   8.3   8.0   8.8   0.2
  4.|-- 198.51.100.9          0.0%    10  119.2 119.3 119.0 119.8   0.2
  5.|-- ???                  100.0    10    0.0   0.0   0.0   0.0   0.0
  6.|-- 198.51.100.17         0.0%    10  130.2 130.3 130.0 130.8   0.2
  7.|-- 203.0.113.1           0.0%    10  131.2 131.3 131.0 131.8   0.2
  8.|-- 203.0.113.11          0.0%    10  131.8 131.9 131.6 132.4   0.2
  9.|-- 203.0.113.80          0.0%    10  132.2 132.3 132.0 132.8   0.2
