// Builds traces whose ending is known, and checks that each tool's record of them is read that way.
import ./incidents { Host, Incident, Run, Site, Tool }
import ./routes
import ./survey { Survey }

// The routers before the ending. None of them is a destination, or is in a loop.
type Lead = List<LeadHop> where it.size <= 4

table LeadHop | host: Host? {
  silent      | none
  public      | Host.e
  named       | Host.core_six
  private     | Host.gateway
}

// How long a loop runs on after it has first come back to a router.
type Overrun = Int where 0 <= it <= 20

// Each tool records the same hops, at a location of its own. Any answer is quick enough to be
// healthy.
fn survey_of(
  tools: [Tool],
  lead: [LeadHop],
  ending: [List<Host>],
  destinations: [Host] = [],
) -> Survey {
  var hops = List<List<Host>>()
  for hop in lead {
    hops.push(if hop.host is some(host) { [host] } else { [] })
  }

  hops.extend(ending)
  sites = List.filled_by(tools.size, at => Site {
    name: "site{at}",
    runs: [Run { tool: tools[at], hops }],
    is_named_slow: false,
  })

  Incident { sites, limit: 1000, destinations }.survey()
}

fn every_tool(destination: Host) -> List<Tool> { [:linux(destination), :bsd, :mtr] }

test "a trace that's caught in a loop is never timed, and has no destination" (
  lead: Lead,
  overrun: Overrun,
) {
  cycles: List<List<List<Host>>> = [
    [[:a], [:b]],
    [[:a], [:b], [:six]],
    [[:a], [], [:b]],
    [[:a, :c], [:b, :d]],
    [[:a], [:a], [:link_local]],
  ]
  for cycle in cycles {
    ending = List.filled_by(cycle.size + 1 + overrun, at => cycle[at % cycle.size])
    known = survey_of(every_tool(:z), lead, ending)
    expect known.healths.all(health => health == :unmeasured)
    expect routes.destinations(known.routes).is_empty()
  }
}

test "a trace that ends at its server is timed, and meets the others there" (lead: Lead) {
  server = each(Host.z, Host.six, Host.server, Host.listed_private, Host.private_server)
  endings: List<List<List<Host>>> = [
    [[server]],
    [[server], [server]],
    [[server], [], [server]],
    [[:a, server], [server]],
    [[:a], [:b], [:a], [server]],
  ]
  for ending in endings {
    known = survey_of(every_tool(server), lead, ending)
    expect known.healths.all(health => health == :healthy)
    expect routes.destinations(known.routes).size == 1
  }
}

test "once the server is named, a trace that stops anywhere short of it is never timed" (
  lead: Lead,
) {
  server = each(Host.z, Host.server, Host.private_server)
  way: List<List<Host>> = [[:a], [:link_local], [:b, :six], [], [:listed_private], [server]]
  for length in 1..=way.size {
    known = survey_of(every_tool(server), lead, way[..length], destinations: [server])
    has_arrived = length == way.size
    expect known.healths.all(health => health == if has_arrived { :healthy } else { :unmeasured })
    expect routes.destinations(known.routes).size == if has_arrived { 1 } else { 0 }
  }
}
