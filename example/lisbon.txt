traceroute to origin.example (203.0.113.80), 30 hops max, 60 byte packets
 1  192.0.2.101 (192.0.2.101)  0.912 ms  0.800 ms  1.047 ms
 2  192.0.2.97 (192.0.2.97)  9.212 ms  9.100 ms  9.347 ms
 3  198.51.100.129 (198.51.100.129)  11.112 ms  11.000 ms  11.247 ms
 4  198.51.100.133 (198.51.100.133)  25.112 ms  25.000 ms  25.247 ms
 5  198.51.100.141 (198.51.100.141)  34.112 ms  34.000 ms  34.247 ms
 6  203.0.113.2 (203.0.113.2)  34.812 ms  34.700 ms  34.947 ms
 7  203.0.113.10 (203.0.113.10)  35.112 ms  35.000 ms  35.247 ms
 8  203.0.113.80 (203.0.113.80)  35.512 ms  35.400 ms  35.647 ms
