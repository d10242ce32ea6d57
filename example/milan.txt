traceroute to origin.example (203.0.113.80), 30 hops max, 60 byte packets
 1  10.0.0.1 (10.0.0.1)  0.412 ms  0.300 ms  0.547 ms
 2  192.0.2.129 (192.0.2.129)  1.712 ms  1.600 ms  1.847 ms
 3  192.0.2.200 (192.0.2.200)  2.512 ms  2.400 ms  2.647 ms
 4  198.51.100.134 (198.51.100.134)  15.112 ms  15.000 ms  15.247 ms
 5  198.51.100.141 (198.51.100.141)  24.112 ms  24.000 ms  24.247 ms
 6  203.0.113.2 (203.0.113.2)  25.012 ms  24.900 ms  25.147 ms
 7  203.0.113.11 (203.0.113.11)  25.412 ms  25.300 ms  25.547 ms
 8  203.0.113.80 (203.0.113.80)  25.812 ms  25.700 ms  25.947 ms
