fn ip(text: Str) -> Addr { addr.parse(text) else panic("that's an address") }

test "the narrowest row decides an address's router and owner" {
  directory = parse("""
    Address, Router, Owner, Remark
    192.0.2.0/24,,Wide,
    192.0.2.128/25,,"Narrow, Inc.",
    192.0.2.1, core ,,
    2001:db8::1,core,,its other side
    """)
  expect directory.address_owner(ip("192.0.2.5")) == "Wide"
  expect directory.address_owner(ip("192.0.2.200")) == "Narrow, Inc."
  expect directory.address_owner(ip("198.51.100.1")) is none
  expect directory.router_name(ip(each("192.0.2.1", "2001:db8::1"))) == "core"
  expect directory.router_name(ip("192.0.2.2")) is none
  expect directory.router_owner("core") == "Wide"
}

test "a router's own owner wins over that of the range an alias is in" {
  directory =
    parse("address,router,owner\n192.0.2.0/24,,Peer\n192.0.2.1,core,\n198.51.100.1,core,Us")
  expect directory.router_owner("core") == "Us"
}

test "a private address is local unless the table lists its network" {
  directory = parse("address,owner\n0.0.0.0/0,Others\n10.9.0.0/16,Us")
  expect directory.is_local(ip(each("10.0.0.1", "192.168.1.1", "100.64.0.1", "fe80::1")))
  expect not directory.is_local(ip(each("10.9.0.1", "192.0.2.1", "2001:db8::1")))
}

test "the private ranges end where their RFCs say" {
  (below, first, last, above) = each(
    ("9.255.255.255", "10.0.0.0", "10.255.255.255", "11.0.0.0"),
    ("100.63.255.255", "100.64.0.0", "100.127.255.255", "100.128.0.0"),
    ("169.253.255.255", "169.254.0.0", "169.254.255.255", "169.255.0.0"),
    ("172.15.255.255", "172.16.0.0", "172.31.255.255", "172.32.0.0"),
    ("191.255.255.255", "192.0.0.0", "192.0.0.7", "192.0.0.8"),
    ("192.167.255.255", "192.168.0.0", "192.168.255.255", "192.169.0.0"),
    ("198.17.255.255", "198.18.0.0", "198.19.255.255", "198.20.0.0"),
    ("fbff::1", "fc00::", "fdff::1", "fe00::"),
    ("fe7f::1", "fe80::", "febf::1", "fec0::"),
  )
  expect [first, last].all(address => Directory().is_local(ip(address)))
  expect not [below, above].any(address => Directory().is_local(ip(address)))
}

test "a row means the same in its IPv4-mapped form" {
  table_text = "address,router,owner\n::ffff:10.9.0.0/112,,Us\n::ffff:10.9.0.2,core,"
  directory = parse(table_text)
  expect not directory.is_local(ip("10.9.0.1")) and directory.is_local(ip("10.10.0.1"))
  expect directory.router_name(ip("10.9.0.2")) == "core" and directory.router_owner("core") == "Us"
  expect parse("{table_text}\n10.9.0.0/16,,Them") fails BadTable { line_number: 4, .. }
}

test "a table that's damaged or contradicts itself is refused, with its line" {
  expect parse(each("", "192.0.2.1,core,Us", "address,name")) fails BadTable { line_number: 1, .. }
  row = each(
    "192.0.2.1,other,",
    "192.0.2.1,,Them",
    "192.0.2.2,core,Them",
    "192.0.2.1/24,,Us",
    "host,,Us",
    "192.0.2.2,,",
    "192.0.2.2,core",
  )
  expect parse("address,router,owner\n192.0.2.1,core,Us\n{row}") fails BadTable {
    line_number: 3,
    ..,
  }
}

test "a narrower row takes an address out of a router's range" {
  directory = parse("address,router,owner\n192.0.2.0/30,core,Us\n192.0.2.2,,Them")
  expect directory.router_name(ip("192.0.2.1")) == "core"
  expect directory.router_name(ip("192.0.2.2")) is none
}
