traceroute to origin.example (203.0.113.80), 30 hops max, 60 byte packets
 1  10.0.0.1 (10.0.0.1)  0.512 ms  0.400 ms  0.647 ms
 2  192.0.2.97 (192.0.2.97)  1.412 ms  1.300 ms  1.547 ms
 3  198.51.100.129 (198.51.100.129)  3.112 ms  3.000 ms  3.247 ms
 4  198.51.100.133 (198.51.100.133)  17.000 ms 198.51.100.134 (198.51.100.134)  17.600 ms 198.51.100.133 (198.51.100.133)  17.000 ms
 5  198.51.100.141 (198.51.100.141)  26.112 ms  26.000 ms  26.247 ms
 6  203.0.113.2 (203.0.113.2)  26.912 ms  26.800 ms  27.047 ms
 7  203.0.113.11 (203.0.113.11)  27.112 ms  27.000 ms  27.247 ms
 8  203.0.113.80 (203.0.113.80)  27.512 ms  27.400 ms  27.647 ms
