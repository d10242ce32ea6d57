// Generates whole incidents for tests, and writes them out as the files that a user would have.
import random
import ./directory
import ./sketches { Samples }
import ./survey { Location, Survey }
import ./suspects { Criteria }
import ./traces { Milliseconds }

pub const networks = """
  address,router,owner
  192.0.0.0/24,,Access
  192.0.2.97,,Access
  192.0.2.98/31,,Bridge
  192.0.2.100,,Detour
  192.0.2.122,,Origin
  198.51.100.0/24,,Detour
  2001:db8:6::/48,,Detour
  2001:db8:6:1::/64,,Origin
  10.9.0.0/16,,Access
  198.51.100.1,core,
  2001:db8::1,core,Bridge
  10.1.0.1,core,
  203.0.113.1,server,
  2001:db8:6:1::80,server,
  """

// Each address as a trace spells it, with what the table above makes of it, worked out by hand.
// A private one only has its owner where it's the destination.
pub table Host   | address: Str           | title: Str      | owner: Str? | is_private: Bool {
  a              | "192.0.2.97"           | "192.0.2.97"    | "Access"    | false
  b              | "192.0.2.98"           | "192.0.2.98"    | "Bridge"    | false
  c              | "192.0.2.99"           | "192.0.2.99"    | "Bridge"    | false
  d              | "192.0.2.100"          | "192.0.2.100"   | "Detour"    | false
  e              | "192.0.2.101"          | "192.0.2.101"   | none        | false
  z              | "192.0.2.122"          | "192.0.2.122"   | "Origin"    | false
  a_mapped       | "::ffff:192.0.2.97"    | "192.0.2.97"    | "Access"    | false
  six            | "2001:db8:6::1"        | "2001:db8:6::1" | "Detour"    | false
  six_in_full    | "2001:DB8:6:0:0:0:0:1" | "2001:db8:6::1" | "Detour"    | false
  core_at_peer   | "198.51.100.1"         | "core"          | "Bridge"    | false
  core_six       | "2001:db8::1"          | "core"          | "Bridge"    | false
  core_private   | "10.1.0.1"             | "core"          | "Bridge"    | false
  server         | "203.0.113.1"          | "server"        | "Origin"    | false
  server_six     | "2001:db8:6:1::80"     | "server"        | "Origin"    | false
  listed_private | "10.9.0.1"             | "10.9.0.1"      | "Access"    | false
  gateway        | "10.0.0.1"             | "10.0.0.1"      | none        | true
  link_local     | "fe80::1%eth0"         | "fe80::1"       | none        | true
  dummy          | "192.0.0.8"            | "192.0.0.8"     | "Access"    | true
  private_server | "192.168.0.9"          | "192.168.0.9"   | none        | true
}

// Only Linux's traceroute has a heading that names the destination.
pub type Tool = linux(destination: Host) | bsd | mtr

// One trace. A silent hop has no hosts. `times` has each host's best time, in microseconds. If it's
// left out, hop n answers in n ms at best.
pub data Run { tool: Tool, hops: List<List<Host>>, times: List<List<Int?>> = [] }

// The best time that's recorded for each host of a hop. mtr has just one for its whole row.
pub fn Run.times_at(self, index: Int) -> List<Int?> {
  List.filled_by(@hops[index].size, rank => {
    if @times.is_empty() { return (index + 1) * 1000 }
    @times[index][if @tool is :mtr { 0 } else { rank }]
  })
}

pub data Site { name: Text, runs: List<Run>, is_named_slow: Bool, is_named_healthy: Bool = false }

// `limit` is the value of --slow-over, `destinations` of --destination and `delay_limit`
// of --delays.
pub data Incident {
  sites: List<Site>,
  limit: Int? = none,
  destinations: List<Host> = [],
  delay_limit: Int? = none,
}

// A test's generated input. Samples have fewer routers, so they loop and conflict far more.
pub type Recipe = seeded(u32) | sampled(Samples) | mostly_private(u32) | timed(u32)

pub fn Recipe.incident(self) -> Incident {
  match self {
    :seeded(seed) => Incident(seed)
    :mostly_private(seed) => mostly_private(seed)
    :timed(seed) => timed(seed)
    :sampled(samples) => Incident {
      sites: List.filled_by(samples.size, at => Site {
        name: "{at}",
        runs: [sketched_run(samples[at].sketch())],
        is_named_slow: samples[at].is_slow,
      }),
    }
  }
}

fn sketched_run(sketch: Str) -> Run {
  Run {
    tool: :linux(:z),
    hops: sketch.words().map(hop => hop.split('|').filter_map(word => Host.from_name(word))),
  }
}

// Wholly random traces seldom share a stretch, so these are variations on one trunk route.
pub fn Incident.new(seed: u32) -> Incident {
  var rng = random.new(seed)
  destination = pick([Host.z, :server, :private_server], edit rng)
  trunk = List.filled_by(2 + rng.below(4), _ => random_hop(edit rng)) + [[destination]]
  var sites = List<Site>()
  for number in 0..1 + rng.below(5) {
    tools: List<Tool> = [:linux(destination), :linux(destination), :mtr, :bsd]
    runs = List.filled_by(pick([1, 1, 1, 2, 3], edit rng), _ => Run {
      tool: pick(tools, edit rng),
      hops: varied(trunk, edit rng),
    })

    sites.push(Site { name: "site{number}", runs, is_named_slow: rng.below(5) < 3 })
  }

  limit: Int? = if rng.below(2) == 0 { none } else { rng.below(8) }
  destinations = List.filled_by(
    pick([0, 0, 0, 1, 2, 3], edit rng),
    _ => pick([destination, destination, pick(Host.all, edit rng)], edit rng),
  )

  for edit site in sites {
    site.is_named_healthy = not site.is_named_slow and rng.below(2) == 0
  }

  Incident { sites, limit, destinations }
}

// Short traces among a few routers, so that a private address often follows the same ones from
// several locations, or nearly the same, and is sometimes a destination.
pub fn mostly_private(seed: u32) -> Incident {
  var rng = random.new(seed)
  hosts: List<Host> = [
    :gateway,
    :gateway,
    :dummy,
    :link_local,
    :private_server,
    :a,
    :core_six,
    :core_private,
    :listed_private,
  ]
  tools: List<Tool> = [:linux(:z), :linux(:private_server), :bsd]
  sites = List.filled_by(3, number => Site {
    name: "site{number}",
    runs: List.filled_by(2, _ => Run {
      tool: pick(tools, edit rng),
      hops: List.filled_by(1 + rng.below(5), _ => random_hop(edit rng, hosts)),
    }),
    is_named_slow: number < 2,
  })

  Incident { sites, destinations: List.filled(rng.below(2), Host.private_server) }
}

// An incident for --delays. Times mostly rise along a trace, by a few amounts so that legs tie, but
// some routers answer late or early, and some give no time.
pub fn timed(seed: u32) -> Incident {
  var rng = random.new(seed)
  var incident = if seed % 4 == 0 { mostly_private(seed) } else { Incident(seed) }
  incident.delay_limit = pick([0, 0, 1, 3, 10], edit rng)
  incident.limit = incident.limit.map(limit => 4 * limit)
  for edit site in incident.sites {
    for edit run in site.runs { run.times = random_times(run.tool, run.hops, edit rng) }
  }

  incident
}

fn random_times(tool: Tool, hops: [List<Host>], edit rng: random.Rng) -> List<List<Int?>> {
  var times = List<List<Int?>>(), usual = 0
  for hosts in hops {
    usual += pick([0, 1000, 1000, 1001, 3000, 4250, 10_000], edit rng)
    times.push(hosts.map(_ => random_time(tool, usual, edit rng)))
  }

  times
}

fn random_time(tool: Tool, usual: Int, edit rng: random.Rng) -> Int? {
  match rng.below(12) {
    0 if tool is not :mtr => none
    1 | 2 => usual + rng.below(40_000)
    3 => usual / 2
    else => usual
  }
}

fn pick<T: Copy>(choices: [T], edit rng: random.Rng) -> T { choices[rng.below(choices.size)] }

fn random_hop(edit rng: random.Rng, hosts: [Host] = Host.all) -> List<Host> {
  host_count = pick([0, 1, 1, 1, 1, 1, 1, 2, 2, 3], edit rng)
  List.filled_by(host_count, _ => pick(hosts, edit rng))
}

fn varied(trunk: [List<Host>], edit rng: random.Rng) -> List<List<Host>> {
  var hops = List<List<Host>>()
  if rng.below(3) == 0 { hops.push([:gateway]) }
  for hop in trunk[rng.below(3)..] {
    match rng.below(14) {
      0 => hops.push([])
      1 => hops.append([[], [], hop])
      2 => hops.push(random_hop(edit rng))
      3 => hops.append([random_hop(edit rng), hop])
      4 => hops.append([hop, pick(trunk, edit rng)])
      else => hops.push(hop)
    }
  }

  if rng.below(8) == 0 {
    hops.truncate(rng.below(hops.size))
    hops.grow_by(pick([1, 2, 2, 12], edit rng), [])
  }

  hops
}

pub fn Incident.survey(self, listed: Str = networks) -> Survey {
  given =
    @destinations.map(host => traces.parse_address(host.address) else panic("that's an address"))
  locations =
    @sites.map(site => Location { name: site.name, traces: traces.parse(site.file(), given) })
  Survey(
    locations,
    directory.parse(listed),
    Criteria {
      slow_locations: @slow_names(),
      healthy_locations: @healthy_names(),
      limit: @limit.map(limit => Milliseconds(limit)),
    },
    @delay_limit.map(limit => Milliseconds(limit)),
  )
}

pub fn Incident.slow_names(self) -> List<Text> {
  @sites.filter(site => site.is_named_slow).map(site => site.name)
}

pub fn Incident.healthy_names(self) -> List<Text> {
  @sites.filter(site => site.is_named_healthy).map(site => site.name)
}

pub fn Site.file(self) -> Text {
  var lines = List<Text>()
  for run in @runs {
    lines.push(match run.tool {
      :linux(destination) => "traceroute to origin ({destination.address}), 30 hops max"
      :bsd => "$ traceroute origin"
      :mtr => "Start: 2027-01-08T10:00:00+0000\nHOST: {@name} Loss% Snt Last Avg Best Wrst StDev"
    })

    for index, hosts in run.hops {
      lines.push(hop_lines(run.tool, index + 1, hosts, run.times_at(index)))
    }
  }

  lines.join("\n") + "\n"
}

fn hop_lines(tool: Tool, hop: Int, hosts: [Host], times: [Int?]) -> Text {
  if hosts.is_empty() {
    // mtr may show an address even though every probe was lost.
    shown = if hop % 2 == 0 { Host.z.address } else { "???" }
    return if tool is :mtr {
      " {hop}.|-- {shown} 100.0 10 0.0 0.0 0.0 0.0 0.0"
    } else {
      " {hop}  * * *"
    }
  }

  probes = List.filled_by(hosts.size, rank => {
    answers = if times[rank] is some(best) {
      "  900.5 ms * {Milliseconds.units(best)} ms  800 ms"
    } else {
      ""
    }

    "r.example ({hosts[rank].address}){answers}"
  })

  match tool {
    :linux(_) => " {hop}  {probes.join(" ")}"
    :bsd => " {hop}  {probes.join("\n    ")}"
    :mtr => {
      further = hosts[1..].map(host => "\n    |  `|-- {host.address}").join("")
      best = Milliseconds.units(times[0] else panic("mtr times each row"))
      " {hop}.|-- {hosts[0].address} 0.0% 10 700.0 800.0 {best} 900.5 0.1{further}"
    }
  }
}
