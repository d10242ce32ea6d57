// Everything that's known about a set of traces, before any of it is drawn.
part proofs/survey

import ./delays { Delay }
import ./directory { Directory }
import ./gaps { Place, Step, covers, crosses, is_well_formed }
import ./network { Link, Network }
import ./parallels { Parallel }
import ./routers { Point, points_by_hop }
import ./routes { Route }
import ./suspects { Criteria, Health, Suspects }
import ./traces { Milliseconds, Trace }

pub data Location { name: Text, traces: List<Trace> }

pub data Survey {
  directory: Directory,
  routes: List<Route>,
  healths: List<Health>,  // for each route
  network: Network,
  suspects: Suspects,
  parallels: List<Parallel>,
  delays: List<Delay>?,  // none unless they were asked for
}

// Whether each trace has a route, and each route is from a trace.
spec fn are_routes_of(all: [Route], locations: [Location], listed: Directory) -> Bool {
  all.size == locations.sum(location => location.traces.size)
    and (every location in locations {
      every trace in location.traces {
        any at, route in all { is_route_of(route, at, location.name, trace, listed) }
      }
    })
    and every at, route in all {
      any location in locations {
        any trace in location.traces { is_route_of(route, at, location.name, trace, listed) }
      }
    }
}

spec fn is_route_of(
  route: Route,
  number: Int,
  location: Str,
  trace: Trace,
  listed: Directory,
) -> Bool {
  opaque
  route.location == location
    and points_by_hop(location, trace, listed) returns _
    and covers(route.steps, number, points_by_hop(location, trace, listed))
}

spec fn are_in_a_row(from: Point, to: Point, hops: [List<Point>]) -> Bool {
  any hop in 1..hops.size { hops[hop - 1].has(from) and hops[hop].has(to) }
}

// Whether some trace was answered by one point, and at its very next hop by the other.
spec fn was_recorded(from: Point, to: Point, locations: [Location], listed: Directory) -> Bool {
  any location in locations {
    any trace in location.traces {
      points_by_hop(location.name, trace, listed) returns _
        and are_in_a_row(from, to, points_by_hop(location.name, trace, listed))
    }
  }
}

// Nobody is sent after a direct link that no trace recorded. And silence with no known end is never
// shared, so two failures can't look like one.
spec fn is_honest(link: Link, places: [Place], locations: [Location], listed: Directory) -> Bool {
  if not (0 <= link.from < places.size and 0 <= link.to < places.size) { return false }
  match (places[link.from], places[link.to]) {
    (:known(from), :known(to)) => was_recorded(from, to, locations, listed)
    (_, :lost(owner, _)) => every route in link.routes { route == owner }
    else => true
  }
}

pub fn Survey.new(
  locations: [Location],
  listed: Directory,
  criteria: Criteria,
  delay_limit: Milliseconds? = none,
) -> Survey {
  claim are_routes_of(result.routes, locations, listed)
  claim result.healths == criteria.judge_all(result.routes)
  claim result.network == network.merge(result.routes)
  claim result.suspects == suspects.find(result.network, result.routes, result.healths)
  claim result.delays
    == delay_limit.map(limit => delays.find(result.network, result.routes, result.healths, limit))
  claim every link in result.network.links {
    is_honest(link, result.network.places, locations, listed)
  }

  // Only a healthy trace clears a link. Once any trace has arrived, every healthy one has.
  claim if any route in result.routes { route.arrival is not none } {
    every at, route in result.routes {
      if result.healths[at] == :healthy { route.arrival is not none }
    }
  }

  // A location that the user vouches for is never blamed.
  claim every at, route in result.routes {
    if criteria.healthy_locations.has(route.location) { result.healths[at] != :slow }
  }

  claim every stretch in result.suspects.stretches {
    every name in stretch.locations { not criteria.healthy_locations.has(name) }
  }

  claim if result.delays is some(found) {
    every delay in found {
      every name in delay.locations { not criteria.healthy_locations.has(name) }
    }
  }

  all = routes_of(locations, listed)
  healths = criteria.judge_all(all)
  merged = network.merge(all)
  prove every link in merged.links { is_honest(link, merged.places, locations, listed) } by {
    link_is_honest(link, merged.places, all, locations, listed)
  }

  Survey {
    directory: listed,
    suspects: suspects.find(merged, all, healths),
    parallels: parallels.find(merged),
    delays: delay_limit.map(limit => delays.find(merged, all, healths, limit)),
    routes: all,
    healths,
    network: merged,
  }
}

fn routes_of(locations: [Location], listed: Directory) -> List<Route> {
  claim are_routes_of(result, locations, listed)
  claim every route in result { is_well_formed(route.steps) }

  // They're sorted so that the picture doesn't depend on the order in which files were named.
  sorted = locations.sorted_by(location => location.name[..])
  var all = List<Route>()
  for at, location in sorted {
    invariant are_routes_of(all, sorted[..at], listed)

    spec before = all
    for done, trace in location.traces {
      invariant all.size == before.size + done and all[..before.size] == before
      invariant every number in before.size..all.size {
        is_route_of(
          all[number],
          number,
          location.name,
          location.traces[number - before.size],
          listed,
        )
      }

      all.push(Route(all.size, location.name, trace, listed))
    }
  }

  all
}
