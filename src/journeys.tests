// A plain model of what an incident's picture has to show. It's written from SPEC.md, README.md and
// NOTES.md, and has to stay apart from the program's own code, so that one slip can't change both.
import ./incidents { Host, Incident, Run, Site }

// A location, a router or a gap. Two stops may share a card only if they're equal.
pub data Stop {
  title: Text,
  // What tells it apart from others that have the same title.
  context: Text = "",
  owner: Text? = none,
  is_gap: Bool = false,
}

pub data Journey {
  name: Text,
  site: Text,
  health: Text,
  // From the location on. A step has several stops if several routers answered its hop.
  steps: List<List<Stop>>,
  destinations: List<Stop>,
  // The stops and the quickest answer of each hop, from the location on. Times are in microseconds.
  hops: List<List<Stop>>,
  times: List<Int?>,
  time: Int?,  // from the destination
}

pub fn of(incident: Incident) -> List<Journey> {
  var all = incident.sites.flat_map(
    site => List.filled_by(site.runs.size, at => journey(site, at, incident))
  )

  // Not arriving only counts against a trace if another shows that it can be done.
  if all.any(one => not one.destinations.is_empty()) {
    for edit one in all {
      if one.health == "healthy" and one.destinations.is_empty() { one.health = "unmeasured" }
    }
  }

  all
}

// The slow locations that go straight from one stop to the other, unless a healthy trace does too.
pub fn accusers(all: [Journey], from: Stop, to: Stop) -> List<Text> {
  var sites = Set<Text>()
  for one in all {
    for at in 1..one.steps.size {
      if not one.steps[at - 1].has(from) or not one.steps[at].has(to) { continue }
      if one.health == "healthy" { return [] }
      if one.health == "slow" { _ = sites.add(one.site) }
    }
  }

  sites.keys().sorted()
}

fn journey(site: Site, at: Int, incident: Incident) -> Journey {
  run = site.runs[at]
  ends = targets(run, incident.destinations)
  name = if site.runs.size == 1 { site.name } else { "{site.name} #{at + 1}" }
  var hops: List<List<Stop>> = [[Stop { title: site.name }]]
  for index, hosts in run.hops {
    context = private_context(run.hops[..index], site)
    stops = Set.of(hosts.map(host => router(host, context, ends))).keys()
    hops.push(stops.sorted_by(stop => stop.title[..]))
  }

  wanted = Set.of(ends.map(host => router(host, "", ends))).keys()

  var times: List<Int?> = [0], arrivals = List<Int>()
  for index, hosts in run.hops {
    times.push(run.times_at(index).filter_map(time => time).min())
    is_wanted = hosts.map(host => wanted.has(router(host, site.name, ends)))
    if run.tool is :mtr and is_wanted.has(false) { continue }
    for rank, recorded in run.times_at(index) {
      if recorded is some(taken) and is_wanted[rank] { arrivals.push(taken) }
    }
  }

  time = arrivals.min()
  Journey {
    name,
    site: site.name,
    health: health(site, incident.limit, time),
    steps: with_gaps(hops, name),
    destinations: wanted.filter(stop => hops.any(stops => stops.has(stop))),
    hops,
    times,
    time,
  }
}

// Where the run was headed, as far as its record or the user says.
fn targets(run: Run, given: [Host]) -> List<Host> {
  if run.tool is :linux(host) { return [host] }
  if not given.is_empty() { return given }
  answered = run.hops.filter(hosts => not hosts.is_empty())
  last = run.hops[run.hops.size - 1]
  is_loop = last.any(host => {
    turns = answered.map(hosts => hosts.any(other => usual(other) == usual(host)))
    not turns.is_sorted()
  })

  if is_loop { [] } else { last }
}

// The same address, in its usual spelling.
fn usual(host: Host) -> Host {
  match host {
    :a_mapped => :a
    :six_in_full => :six
    else => host
  }
}

// What tells a private address apart from the same one elsewhere, given the hops before it.
fn private_context(earlier: [List<Host>], site: Site) -> Text {
  for hosts in reverse earlier {
    if hosts.is_empty() { break }
    titles = Set.of(hosts.filter(host => not host.is_private).map(host => "{host.title}"))
    if not titles.is_empty() { return "after {titles.keys().sorted().join(" and ")}" }
  }

  site.name
}

fn router(host: Host, context: Str, ends: [Host]) -> Stop {
  if host.is_private and not ends.has(host) { return Stop { title: host.title, context } }
  Stop { title: host.title, owner: host.owner }
}

fn health(site: Site, limit: Int?, time: Int?) -> Text {
  if site.is_named_healthy { return "healthy" }
  match (site.is_named_slow, limit, time) {
    (true, _, _) => "slow"
    (_, some(most), some(taken)) if taken > most * 1000 => "slow"
    (_, some(_), none) => "unmeasured"
    else => "healthy"
  }
}

fn with_gaps(hops: [List<Stop>], name: Str) -> List<List<Stop>> {
  var steps = List<List<Stop>>(), silent = 0
  for stops in hops {
    if stops.is_empty() {
      silent += 1
      continue
    }

    if silent > 0 {
      before = steps[steps.size - 1]
      owner = if (before + stops).all(end => end.owner == stops[0].owner) {
        stops[0].owner
      } else {
        none
      }

      steps.push([Stop { ..gap(silent, "from {spell(before)} to {spell(stops)}"), owner }])
    }

    steps.push(stops)
    silent = 0
  }

  if silent > 0 { steps.push([gap(silent, "at the end of {name}")]) }
  steps
}

fn gap(length: Int, context: Str) -> Stop {
  Stop {
    title: if length == 1 { "1 silent hop" } else { "{length} silent hops" },
    context,
    is_gap: true,
  }
}

fn spell(stops: [Stop]) -> Text { stops.map(stop => "{stop.title} {stop.context}").join(", ") }
