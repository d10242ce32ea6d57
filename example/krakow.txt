traceroute to origin.example (203.0.113.80), 30 hops max, 60 byte packets
 1  10.0.0.1 (10.0.0.1)  0.512 ms  0.400 ms  0.647 ms
 2  krk-r1.vistula.example (192.0.2.5)  1.512 ms  1.400 ms  1.647 ms
 3  waw-r2.vistula.example (192.0.2.2)  6.312 ms  6.200 ms  6.447 ms
 4  198.51.100.1 (198.51.100.1)  23.112 ms  23.000 ms  23.247 ms
 5  198.51.100.9 (198.51.100.9)  137.112 ms  137.000 ms  137.247 ms
 6  * * *
 7  * * *
 8  198.51.100.17 (198.51.100.17)  149.112 ms  149.000 ms  149.247 ms
 9  203.0.113.1 (203.0.113.1)  150.112 ms  150.000 ms  150.247 ms
10  203.0.113.11 (203.0.113.11)  151.112 ms  151.000 ms  151.247 ms
11  203.0.113.80 (203.0.113.80)  151.512 ms  151.400 ms  151.647 ms
