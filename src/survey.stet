// Everything that's known about a set of traces, before any of it is drawn.
import ./directory { Directory }
import ./network { Network }
import ./parallels { Parallel }
import ./routes { Route }
import ./suspects { Criteria, Health, Suspects }
import ./traces { Trace }

pub data Location { name: Text, traces: List<Trace> }

pub data Survey {
  directory: Directory,
  routes: List<Route>,
  healths: List<Health>,  // for each route
  network: Network,
  suspects: Suspects,
  parallels: List<Parallel>,
}

pub fn Survey.new(locations: [Location], listed: Directory, criteria: Criteria) -> Survey {
  // They're sorted so that the picture doesn't depend on the order in which files were named.
  var all = List<Route>()
  for location in locations.sorted_by(location => location.name[..]) {
    for trace in location.traces { all.push(Route(all.size, location.name, trace, listed)) }
  }

  healths = all.map(route => criteria.judge(route))
  merged = network.merge(all)
  Survey {
    directory: listed,
    suspects: suspects.find(merged, all, healths),
    parallels: parallels.find(merged),
    routes: all,
    healths,
    network: merged,
  }
}

// The location's name, with a number if it has several traces.
pub fn Survey.route_name(self, route: Int) -> Text {
  location = @routes[route].location
  if @routes.count(other => other.location == location) == 1 { return location }
  "{location} #{@routes[..route + 1].count(other => other.location == location)}"
}
