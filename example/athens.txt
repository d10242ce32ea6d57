traceroute to origin.example (203.0.113.80), 8 hops max, 60 byte packets
 1  10.0.0.1 (10.0.0.1)  0.512 ms  0.400 ms  0.647 ms
 2  192.0.2.133 (192.0.2.133)  2.312 ms  2.200 ms  2.447 ms
 3  192.0.2.129 (192.0.2.129)  31.112 ms  31.000 ms  31.247 ms
 4  * * *
 5  * * *
 6  * * *
 7  * * *
 8  * * *
