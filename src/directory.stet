// The table of address aliases and network owners.
import addr { Addr, Net }
import csv

pub type Directory {
  routers: addr.Table<Text> = addr.Table<Text>.new(),
  owners: addr.Table<Text> = addr.Table<Text>.new(),
  router_owners: Map<Text, Text> = Map(),
}

pub data BadTable { line_number: Int, message: Text }

pub fn Directory.new() -> Directory { Directory {} }

// Returns the name of the router that this address is an alias of. The narrowest row decides, even
// if it only has an owner.
pub fn Directory.router_name(self, address: Addr) -> Text? {
  host = host_network(address)
  narrowest = (@routers.supernets(host) + @owners.supernets(host)).max_by(net => net.prefix_length)
  try @routers.get(try narrowest)
}

pub fn Directory.address_owner(self, address: Addr) -> Text? { try @owners.longest_match(address) }

pub fn Directory.router_owner(self, name: Str) -> Text? { try @router_owners.get(name) }

// Ranges that any number of networks use for their own routers. 192.0.0.8 is the dummy address of
// RFC 7600, which a router answers from if it has no IPv4 address.
const private_ranges = [
  "10.0.0.0/8", "172.16.0.0/12", "192.168.0.0/16", "100.64.0.0/10", "169.254.0.0/16", "127.0.0.0/8",
  "192.0.0.0/29", "192.0.0.8/32", "198.18.0.0/15", "240.0.0.0/4", "fc00::/7", "fe80::/10",
]

const private_networks: List<Net> =
  private_ranges.map(range => addr.parse_net(range) else panic("that's a network"))

// Whether the address is private, and no row within its private range gives it an owner. A wider
// row such as 0.0.0.0/0 doesn't count, since it says nothing about whose private address this is.
pub fn Directory.is_unowned_private(self, address: Addr) -> Bool {
  range = private_networks.first_where(net => net.contains(address)) else return false
  not @owners.supernets(host_network(address)).any(net => range.contains_net(net))
}

fn host_network(address: Addr) -> Net {
  Net.new(address, address.bytes().size * 8) else panic("an address is a network of one")
}

data Row { line_number: Int, network: Net, router: Text?, owner: Text? }

// Reads CSV with the columns address, router and owner.
pub fn parse(text: Str) -> Directory {
  rows = read_rows(text) catch csv.ParseError(e) {
    fail BadTable { line_number: e.line, message: "{e.kind.message()}" }
  }

  var directory = Directory {}
  for row in rows { directory.add(row) }

  // A link between two networks takes both its addresses from one of them, so a router's aliases
  // may lie in other owners' ranges. Only a router with no owner of its own falls back on those.
  for row in rows {
    router = row.router else continue
    network = directory.owners.supernets(row.network).first() else continue
    owner = directory.owners.get(network) else panic("that network came from this table")
    if not directory.router_owners.has(router) { directory.router_owners[router] = owner }
  }

  directory
}

fn Directory.add(edit self, row: Row) {
  if row.router is some(router) {
    row.check_agrees("{row.network}", @routers.put(row.network, router), router)
  }

  owner = row.owner else return
  row.check_agrees("{row.network}", @owners.put(row.network, owner), owner)
  if row.router is some(router) {
    row.check_agrees(router, @router_owners.get(router), owner)
    @router_owners[router] = owner
  }
}

fn Row.check_agrees(self, subject: Str, earlier: Str?, value: Str) {
  if earlier is some(other) and other != value {
    fail BadTable {
      line_number: @line_number,
      message: "{subject} is listed with both {other} and {value}",
    }
  }
}

fn read_rows(text: Str) -> List<Row> {
  var reader = csv.named_reader(text, ','), rows = List<Row>()
  unknown = reader.names.filter(name => column_name(name) is not "address" | "router" | "owner")
  reader.rename_columns(column_name)
  check_heading(reader.names, unknown)

  while reader.next() {
    line_number = reader.line
    network = parse_network(cell(reader, "address") else "") else fail BadTable {
      line_number,
      message: "expected an address, or a network such as 192.0.2.0/24",
    }

    row = Row { line_number, network, router: cell(reader, "router"), owner: cell(reader, "owner") }
    if row.router is none and row.owner is none {
      fail BadTable { line_number, message: "expected a router or an owner" }
    }

    rows.push(row)
  }

  rows
}

fn column_name(written: Str) -> Text { written.trim().lower_ascii() }

// An unknown column may hold remarks. But if a column is missing, it may be that one misspelled.
fn check_heading(names: [Text], unknown: [Text]) {
  missing = ["router", "owner"].count(name => not names.has(name))
  if names.has("address") and (missing == 0 or (missing == 1 and unknown.is_empty())) { return }

  var message = "expected the heading address,router,owner"
  if not unknown.is_empty() {
    message.add(", but found {unknown.map(name => "\"{name}\"").join(", ")}")
  }

  fail BadTable { line_number: 1, message }
}

// Returns none for a blank cell or a missing column.
fn cell(reader: csv.Reader, column: Str) -> Text? {
  text = (try reader.get(column)).trim()
  if text.is_empty() { none } else { text }
}

// An IPv4 network that's written in its mapped form, as ::ffff:10.0.0.0/104 is, is read as IPv4.
fn parse_network(text: Str) -> Net? {
  (start, length) = text.cut('/')
  (address, _zone) = try addr.parse_with_zone(start)
  network = try addr.parse_net(if length is some(bits) { "{address}/{bits}" } else { "{address}" })
  first = network.first.unmapped()
  if first == network.first { network } else { Net.new(first, network.prefix_length - 96) }
}
