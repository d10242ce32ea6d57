traceroute to origin.example (203.0.113.80), 30 hops max, 60 byte packets
 1  10.0.0.1 (10.0.0.1)  0.412 ms  0.300 ms  0.547 ms
 2  192.0.2.33 (192.0.2.33)  1.012 ms  0.900 ms  1.147 ms
 3  * * *
 4  198.51.100.2 (198.51.100.2)  12.112 ms  12.000 ms  12.247 ms
 5  198.51.100.9 (198.51.100.9)  122.112 ms  122.000 ms  122.247 ms
 6  * * *
 7  * * *
 8  198.51.100.17 (198.51.100.17)  134.112 ms  134.000 ms  134.247 ms
 9  203.0.113.1 (203.0.113.1)  135.112 ms  135.000 ms  135.247 ms
10  203.0.113.10 (203.0.113.10)  136.112 ms  136.000 ms  136.247 ms
11  203.0.113.80 (203.0.113.80)  136.512 ms  136.400 ms  136.647 ms
