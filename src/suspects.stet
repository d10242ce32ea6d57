// Decides which traces are slow, and finds the links that only they use.
import graph
import ./gaps { Place, crosses }
import ./network { Network }
import ./routes { Route }
import ./traces { Milliseconds }

// A trace that's `unmeasured` neither accuses a link nor clears it.
pub type Health = slow | healthy | unmeasured

pub data Criteria {
  slow_locations: List<Text> = [],
  healthy_locations: List<Text> = [],  // those that the user vouches for, which are never slow
  limit: Milliseconds? = none,
}

// Returns the health of each route.
pub fn Criteria.judge_all(self, all: [Route]) -> List<Health> {
  spec is_reachable = any route in all { route.arrival is not none }
  claim result == all.map(route => @judge(route, is_reachable))

  has_any_arrived = all.any(route => route.has_arrived())
  all.map(route => @judge(route, has_any_arrived))
}

fn Criteria.judge(self, route: Route, has_any_arrived: Bool) -> Health {
  // Nobody is accused without being named or timed, and under a limit only a quick answer clears,
  // unless the user vouches for the location.
  spec is_vouched = @healthy_locations.has(route.location)
  spec is_named = @slow_locations.has(route.location)
  spec is_timed = route.arrival is some(arrival) and arrival.time is not none
  spec is_quick = @limit is none
    or (route.arrival is some(arrival)
      and arrival.time is some(taken)
      and @limit is some(most)
      and taken <= most)
  spec is_cut_off = has_any_arrived and route.arrival is none
  claim (result == :healthy) == ((is_vouched or (not is_named and is_quick)) and not is_cut_off)
  claim (result == :slow) == (not is_vouched and (is_named or (is_timed and not is_quick)))

  is_named_healthy = @healthy_locations.has(route.location)
  if @slow_locations.has(route.location) and not is_named_healthy { return :slow }

  // If no trace arrived, the server probably ignores probes, and that says nothing about this one.
  // Otherwise the fault may have cut it off, so it clears no link even if it's named healthy.
  if has_any_arrived and not route.has_arrived() { return :unmeasured }
  if is_named_healthy { return :healthy }
  limit = @limit else return :healthy

  // Routers put off answering when they're busy, so only the destination's time is trusted.
  time = route.time() else return :unmeasured
  if time > limit { :slow } else { :healthy }
}

// Connected links that the same slow locations use, two or more of them, and no healthy trace does.
// Each link comes after those that lead to it.
pub data Stretch { links: List<Int>, locations: List<Text> }

pub data Suspects {
  is_suspect: List<Bool>,    // for each link
  is_shared: List<Bool>,     // for each link, whether it's a suspect at several slow locations
  stretches: List<Stretch>,  // the most widely shared first
}

spec fn is_crossed_by(
  wanted: Health,
  all: [Route],
  healths: [Health],
  from: Place,
  to: Place,
) -> Bool {
  any at in 0..all.size {
    at < healths.size and healths[at] == wanted and crosses(all[at].steps, from, to)
  }
}

spec fn is_crossed_from(
  location: Text,
  wanted: Health,
  all: [Route],
  healths: [Health],
  from: Place,
  to: Place,
) -> Bool {
  any at in 0..all.size {
    at < healths.size
      and healths[at] == wanted
      and all[at].location == location
      and crosses(all[at].steps, from, to)
  }
}

spec fn has_two_slow_locations(all: [Route], healths: [Health], from: Place, to: Place) -> Bool {
  any one: Text, other: Text {
    one != other
      and is_crossed_from(one, :slow, all, healths, from, to)
      and is_crossed_from(other, :slow, all, healths, from, to)
  }
}

spec fn has_slow_trace(location: Text, all: [Route], healths: [Health]) -> Bool {
  any at in 0..all.size {
    at < healths.size and healths[at] == :slow and all[at].location == location
  }
}

// Links are compared by their places and not their nodes, since a router may be drawn twice.
pub fn find(merged: Network, all: [Route], healths: [Health]) -> Suspects {
  require healths.size == all.size

  claim result.is_suspect.size == merged.links.size
  claim every at, link in merged.links {
    result.is_suspect[at]
      == (is_crossed_by(:slow, all, healths, merged.places[link.from], merged.places[link.to])
        and not is_crossed_by(
          :healthy,
          all,
          healths,
          merged.places[link.from],
          merged.places[link.to],
        ))
  }

  claim result.is_shared.size == merged.links.size
  claim every at, link in merged.links {
    result.is_shared[at]
      == (result.is_suspect[at]
        and has_two_slow_locations(all, healths, merged.places[link.from], merged.places[link.to]))
  }

  claim every stretch in result.stretches {
    every name in stretch.locations { has_slow_trace(name, all, healths) }
  }

  slow = crossings(:slow, all, healths)
  healthy = crossings(:healthy, all, healths)
  var is_suspect = List<Bool>(), locations = List<List<Text>>()
  for number, link in merged.links {
    invariant locations.size == number and is_suspect.size == number
    invariant every names in locations {
      every name in names { has_slow_trace(name, all, healths) }
    }

    invariant every at in 0..number {
      (locations[at].size >= 2)
        == (is_suspect[at]
          and has_two_slow_locations(
            all,
            healths,
            merged.places[merged.links[at].from],
            merged.places[merged.links[at].to],
          ))
    }

    ends = (merged.places[link.from], merged.places[link.to])
    prove (slow.get(ends) is some(names) and names.keys().size >= 2)
        == has_two_slow_locations(all, healths, ends.0, ends.1) by {
      if slow.get(ends) is some(names) and names.keys().size >= 2 {
        prove names.keys()[0] != names.keys()[1]
        prove lists(slow, names.keys()[0], ends.0, ends.1)
          and lists(slow, names.keys()[1], ends.0, ends.1)
      }
    }

    is_only_slow = slow.has(ends) and not healthy.has(ends)
    is_suspect.push(is_only_slow)
    locations.push(
      if is_only_slow { slow.get(ends)?.keys() else panic("it's crossed") } else { [] }
    )
  }

  Suspects {
    is_suspect,
    is_shared: locations.map(names => names.size >= 2),
    stretches: without_repeats(merged, shared_stretches(merged, locations)),
  }
}

// The locations of the routes that go straight from one place to another.
type Crossings = Map<(Place, Place), Set<Text>>

spec fn lists(found: Crossings, location: Text, from: Place, to: Place) -> Bool {
  found.get((from, to)) is some(names) and names.has(location)
}

fn crossings(wanted: Health, all: [Route], healths: [Health]) -> Crossings {
  require healths.size == all.size
  claim every from: Place, to: Place {
    result.has((from, to)) == is_crossed_by(wanted, all, healths, from, to)
  }

  claim every name: Text, from: Place, to: Place {
    lists(result, name, from, to) == is_crossed_from(name, wanted, all, healths, from, to)
  }

  var found: Crossings = Map()
  for at, route in all {
    if healths[at] == wanted { add_route(edit found, route) }
  }

  found
}

fn add_route(edit found: Crossings, route: Route) {
  claim every from: Place, to: Place {
    found.has((from, to)) == ((old found).has((from, to)) or crosses(route.steps, from, to))
  }

  claim every name: Text, from: Place, to: Place {
    lists(found, name, from, to)
      == (lists(old found, name, from, to)
        or (name == route.location and crosses(route.steps, from, to)))
  }

  for at in 1..route.steps.size {
    add_step(edit found, route.steps[at - 1].places, route.steps[at].places, route.location)
  }
}

fn add_step(edit found: Crossings, starts: [Place], ends: [Place], location: Str) {
  claim every from: Place, to: Place {
    found.has((from, to)) == ((old found).has((from, to)) or (starts.has(from) and ends.has(to)))
  }

  claim every name: Text, from: Place, to: Place {
    lists(found, name, from, to)
      == (lists(old found, name, from, to)
        or (name == location and starts.has(from) and ends.has(to)))
  }

  for row, start in starts {
    invariant every name: Text, from: Place, to: Place {
      lists(found, name, from, to)
        == (lists(old found, name, from, to)
          or (name == location and starts[..row].has(from) and ends.has(to)))
    }

    invariant every from: Place, to: Place {
      found.has((from, to))
        == ((old found).has((from, to)) or (starts[..row].has(from) and ends.has(to)))
    }

    spec before = found
    for column, end in ends {
      invariant every name: Text, from: Place, to: Place {
        lists(found, name, from, to)
          == (lists(before, name, from, to)
            or (name == location and from == start and ends[..column].has(to)))
      }

      invariant every from: Place, to: Place {
        found.has((from, to))
          == (before.has((from, to)) or (from == start and ends[..column].has(to)))
      }

      _ = found.get_or_insert((start, end), Set()).add(location)
    }
  }
}

// `locations` has the slow locations that use each suspect link, and none for the other links.
fn shared_stretches(merged: Network, locations: [List<Text>]) -> List<Stretch> {
  claim every stretch in result {
    any names in locations { stretch.locations == names.sorted() }
  }

  var joined = graph.UnionFind.new()
  var first_at_node = Map<(Int, List<Text>), Int>()
  var shared = List<Int>()
  for node in merged.order {
    for number in merged.outgoing[node] {
      if locations[number].size < 2 { continue }
      shared.push(number)
      for end in [node, merged.links[number].to] {
        _ = joined.union(
          number,
          first_at_node.get_or_insert((end, locations[number].sorted()), number),
        )
      }
    }
  }

  labels = joined.labels(merged.links.size)
  shared
    .group_by(number => labels[number])
    .map((_, links) => Stretch { links, locations: locations[links[0]].sorted() })
    .sorted_by(stretch => (-stretch.locations.size, -stretch.links.size))
}

// A routing loop draws the same links again and again, but that's still just one finding.
fn without_repeats(merged: Network, stretches: [Stretch]) -> List<Stretch> {
  claim every stretch in result { stretches.has(stretch) }

  var listed = Set<(Place, Place)>(), kept = List<Stretch>()
  for stretch in stretches {
    ends = stretch.links
      .map(number => merged.links[number])
      .map(link => (merged.places[link.from], merged.places[link.to]))
    if ends.all(pair => listed.has(pair)) { continue }
    listed.extend(ends)
    kept.push(stretch)
  }

  kept
}
