address,router,owner
192.0.2.0/27,,Vistula Net
192.0.2.32/27,,Danube Fibre
192.0.2.64/27,,Liffey
192.0.2.96/27,,Iberlink
192.0.2.128/27,,Adria Telecom
198.51.100.0/25,,Northwind Transit
198.51.100.128/25,,Meridian Carrier
203.0.113.0/24,,Our network
198.51.100.1,nw-frankfurt,
198.51.100.2,nw-frankfurt,
198.51.100.3,nw-frankfurt,
198.51.100.9,nw-amsterdam,
198.51.100.17,nw-london,
198.51.100.18,nw-london,
203.0.113.1,border-1,
203.0.113.2,border-2,
203.0.113.10,spine-1,
203.0.113.11,spine-2,
203.0.113.80,origin,
