traceroute to origin.example (203.0.113.80), 30 hops max, 60 byte packets
 1  10.0.0.1 (10.0.0.1)  0.412 ms  0.300 ms  0.547 ms
 2  waw-r1.vistula.example (192.0.2.1)  1.212 ms  1.100 ms  1.347 ms
 3  waw-r2.vistula.example (192.0.2.2)  2.112 ms  2.000 ms  2.247 ms
 4  198.51.100.1 (198.51.100.1)  19.112 ms  19.000 ms  19.247 ms
 5  198.51.100.9 (198.51.100.9)  131.112 ms  131.000 ms  131.247 ms
 6  * * *
 7  * * *
 8  198.51.100.17 (198.51.100.17)  142.112 ms  142.000 ms  142.247 ms
 9  203.0.113.1 (203.0.113.1)  143.112 ms  143.000 ms  143.247 ms
10  203.0.113.10 (203.0.113.10)  144.112 ms  144.000 ms  144.247 ms
11  203.0.113.80 (203.0.113.80)  144.512 ms  144.400 ms  144.647 ms
