fn ip(text: Str) -> Addr { addr.parse(text) else panic("that's an address") }

test "the narrowest row decides an address's router and owner" {
  directory = parse("""
    Address, Router, Owner, Remark
    192.0.2.0/24,,Wide,
    192.0.2.128/25,,"Narrow, Inc.",
    192.0.2.1, core ,,
    2001:db8::1,core,,its other side
    """)
  expect directory.address_owner(ip("192.0.2.5")) == "Wide"
  expect directory.address_owner(ip("192.0.2.200")) == "Narrow, Inc."
  expect directory.address_owner(ip("198.51.100.1")) is none
  expect directory.router_name(ip(each("192.0.2.1", "2001:db8::1"))) == "core"
  expect directory.router_name(ip("192.0.2.2")) is none
  expect directory.router_owner("core") == "Wide"
}

test "a router's own owner wins over that of the range an alias is in" {
  directory =
    parse("address,router,owner\n192.0.2.0/24,,Peer\n192.0.2.1,core,\n198.51.100.1,core,Us")
  expect directory.router_owner("core") == "Us"
}

test "a private address is unowned unless the table lists its network" {
  directory = parse("address,owner\n0.0.0.0/0,Others\n10.9.0.0/16,Us")
  expect directory.is_unowned_private(ip(each("10.0.0.1", "192.168.1.1", "100.64.0.1", "fe80::1")))
  expect not directory.is_unowned_private(ip(each("10.9.0.1", "192.0.2.1", "2001:db8::1")))
}

test "the private ranges end where their RFCs say" {
  (below, first, last, above) = each(
    ("9.255.255.255", "10.0.0.0", "10.255.255.255", "11.0.0.0"),
    ("100.63.255.255", "100.64.0.0", "100.127.255.255", "100.128.0.0"),
    ("169.253.255.255", "169.254.0.0", "169.254.255.255", "169.255.0.0"),
    ("172.15.255.255", "172.16.0.0", "172.31.255.255", "172.32.0.0"),
    // 192.0.0.0/29 is followed at once by the dummy address.
    ("191.255.255.255", "192.0.0.0", "192.0.0.8", "192.0.0.9"),
    ("192.167.255.255", "192.168.0.0", "192.168.255.255", "192.169.0.0"),
    ("198.17.255.255", "198.18.0.0", "198.19.255.255", "198.20.0.0"),
    ("fbff::1", "fc00::", "fdff::1", "fe00::"),
    ("fe7f::1", "fe80::", "febf::1", "fec0::"),
  )
  expect [first, last].all(address => Directory().is_unowned_private(ip(address)))
  expect not [below, above].any(address => Directory().is_unowned_private(ip(address)))
}

test "a row that gives an owner lists a private address just if it's within that one's range" {
  (address, range_length) = each(
    ("10.1.2.3", 8),
    ("100.65.0.1", 10),
    ("127.0.0.1", 8),
    ("169.254.0.1", 16),
    ("172.17.0.1", 12),
    ("192.0.0.7", 29),
    ("192.0.0.8", 32),
    ("192.168.1.1", 16),
    ("198.19.0.1", 15),
    ("240.0.0.1", 4),
  )
  expect Directory().is_unowned_private(ip(address))
  for length in 0..=32 {
    network = addr.parse_net_masked("{address}/{length}") else panic("that's a network")
    expect parse("address,owner\n{network},Us").is_unowned_private(ip(address))
      == (length < range_length)
  }
}

test "a row means the same in its IPv4-mapped form" {
  table_text = "address,router,owner\n::ffff:10.9.0.0/112,,Us\n::ffff:10.9.0.2,core,"
  directory = parse(table_text)
  expect not directory.is_unowned_private(ip("10.9.0.1"))
    and directory.is_unowned_private(ip("10.10.0.1"))
  expect directory.router_name(ip("10.9.0.2")) == "core" and directory.router_owner("core") == "Us"
  expect parse("{table_text}\n10.9.0.0/16,,Them") fails BadTable { line_number: 4, .. }
}

test "a table that's damaged or contradicts itself is refused, with its line" {
  expect parse(each("", "192.0.2.1,core,Us", "address,name")) fails BadTable { line_number: 1, .. }
  row = each(
    "192.0.2.1,other,",
    "192.0.2.1,,Them",
    "192.0.2.2,core,Them",
    "192.0.2.1/24,,Us",
    "host,,Us",
    "192.0.2.2,,",
    "192.0.2.2,core",
  )
  expect parse("address,router,owner\n192.0.2.1,core,Us\n{row}") fails BadTable {
    line_number: 3,
    ..,
  }
}

test "a narrower row takes an address out of a router's range" {
  directory = parse("address,router,owner\n192.0.2.0/30,core,Us\n192.0.2.2,,Them")
  expect directory.router_name(ip("192.0.2.1")) == "core"
  expect directory.router_name(ip("192.0.2.2")) is none
}

// A generated row lists a network of 1, 2, 4 or 8 addresses in 192.0.2.0/29.
data SampleRow { start: SampleAddress, doublings: Doublings, has_router: Bool, has_owner: Bool }
type SampleAddress = Int where 0 <= it < 8
type Doublings = Int where 0 <= it <= 3

fn SampleRow.size(self) -> Int { 1 << @doublings }

fn SampleRow.has(self, address: Int) -> Bool { address / @size() == @start / @size() }

// Its router and its owner are named after its network, so no two rows can disagree.
fn SampleRow.network(self) -> Text { "192.0.2.{@start / @size() * @size()}/{32 - @doublings}" }

test "the narrowest row wins, however the rows are nested or ordered" (samples: List<SampleRow>) {
  rows = samples.filter(row => row.has_router or row.has_owner)
  var text = "address,router,owner"
  for row in rows {
    cells = [row.has_router, row.has_owner].map(has => if has { row.network() } else { "" })
    text.add("\n{row.network()},{cells.join(",")}")
  }

  directory = parse(text)
  for address in 0..8 {
    around = rows.filter(row => row.has(address)).sorted_by(row => row.size())
    alias = around.first_where(row => row.has_router and row.size() == around[0].size())
    expect directory.router_name(ip("192.0.2.{address}")) == alias?.network()

    // Only a blank owner is filled in from a wider row.
    owner = around.first_where(row => row.has_owner)?.network()
    expect directory.address_owner(ip("192.0.2.{address}")) == owner
    if alias is some(row) { expect directory.router_owner(row.network()) == owner }
  }
}

test "a zone in the table is ignored, as it is in a trace" {
  directory = parse("address,router,owner\nfe80::1%eth0,gateway,\nfe80::%eth0/64,,Us")
  expect directory.router_name(ip("fe80::1")) == "gateway"
  expect directory.address_owner(ip("fe80::2")) == "Us"
}

table SampleColumn | heading: Str | cell: Str   | is_known: Bool {
  address          | "address"    | "192.0.2.1" | true
  router           | " Router"    | "core"      | true
  owner            | "owner"      | "Us"        | true
  bad_address      | "adress"     | "192.0.2.1" | false
  bad_router       | "Routers"    | "core"      | false
  bad_owner        | "owned by"   | "Us"        | false
  remark           | "note"       | "new"       | false
  nameless         | ""           | "core"      | false
}

test "no choice of columns loses a router or an owner without naming the unknown ones" {
  var columns = SampleColumn.all.filter(_ => each(false, true))
  if each(false, true) { columns.reverse() }
  text = "{columns.map(column => column.heading).join(",")}\n{columns.map(column => column.cell).join(",")}"
  unknown = columns.filter(column => not column.is_known)
  is_complete = columns.has(:router) and columns.has(:owner)
  is_valid = columns.has(:address) and (is_complete or (unknown.is_empty() and columns.size == 2))

  directory = parse(text) catch e {
    expect not is_valid and e.line_number == 1

    // A lone nameless column is just a blank line.
    if columns == [:nameless] { return }
    expect unknown.all(column => e.message.contains("\"{column.heading}\""))
    return
  }

  expect is_valid
  expect (directory.router_name(ip("192.0.2.1")) == "core") == columns.has(:router)
  expect (directory.address_owner(ip("192.0.2.1")) == "Us") == columns.has(:owner)
}
