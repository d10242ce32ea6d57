// Turns a trace into a route: the places that it passed, named so that equal places may merge.
import addr { Addr }
import ./directory { Directory }
import ./traces { Milliseconds, Reply, Trace }

// Something that's known to be on a route.
pub type Point =
  | location(Text)
  | router(Text)  // one that the table names
  | address(Addr)
  // A private address that the table doesn't list. It goes by a location, or by earlier routers.
  | local(origin: List<Point>, address: Addr)

// Silent hops, with the points that answered just before and just after them.
pub data Gap { before: List<Point>, length: Int, after: List<Point> }

pub type Place =
  | known(Point)
  | gap(Gap)
  // Silence at the end of a route. Its far end is unknown, so it belongs to that route alone.
  | lost(route: Int, length: Int)

// One hop that answered, or a whole stretch of silent ones. The location is hop 0.
pub data Step { hop: Size, length: Size, places: List<Place> } where not places.is_empty()

pub data Sighting { hop: Int, point: Point, reply: Reply }

fn Sighting.untimed(self) -> Sighting { Sighting { ..self, reply: Reply { ..@reply, time: none } } }

pub data Route {
  location: Text,
  steps: List<Step>,
  sightings: List<Sighting>,
  // The destination's answers, of which there are none if the trace never arrived. One has no time
  // here if a router that isn't a destination may have given it.
  arrivals: List<Sighting>,
}

pub fn Place.is_silent(self) -> Bool { self is not :known(_) }

// Whether the steps go straight from one place to the other.
pub spec fn crosses(steps: [Step], from: Place, to: Place) -> Bool {
  any at in 1..steps.size { steps[at - 1].places.has(from) and steps[at].places.has(to) }
}

// Whether the points are just the routers that sent these replies.
spec fn are_senders(
  points: [Point],
  replies: [Reply],
  origin: [Point],
  trace: Trace,
  directory: Directory,
) -> Bool {
  (every reply in replies {
    points.has(identify(reply.address, origin, trace, directory))
  })
    and every point in points {
      any reply in replies {
        identify(reply.address, origin, trace, directory) returns _
          and point == identify(reply.address, origin, trace, directory)
      }
    }
}

spec fn are_aliases(address: Addr, other: Addr, directory: Directory) -> Bool {
  directory.router_name(address) is not none
    and directory.router_name(address) == directory.router_name(other)
}

spec fn is_destination(address: Addr, trace: Trace, directory: Directory) -> Bool {
  any end in trace.destinations() { end == address or are_aliases(end, address, directory) }
}

// Whether nobody but a destination can have given the time of this reply, which is one of a hop's.
spec fn is_destinations_time(
  reply: Reply,
  replies: [Reply],
  trace: Trace,
  directory: Directory,
) -> Bool {
  is_destination(reply.address, trace, directory)
    and (not reply.is_row_time
      or every other in replies { is_destination(other.address, trace, directory) })
}

// `number` has to be different for each route in a picture.
pub fn Route.new(number: Int, location: Str, trace: Trace, directory: Directory) -> Route {
  claim result.location == location and is_well_formed(result.steps)
  claim covers(result.steps, number, points_by_hop(location, trace, directory))

  // Traces converge: a destination is never a different router at each location.
  claim every arrival in result.arrivals { arrival.point is not :local(_, _) }

  // Just the answers of a destination, or of an alias of one, say that the trace arrived and when.
  claim every arrival in result.arrivals {
    is_destination(arrival.reply.address, trace, directory)
      and any seen in result.sightings { arrival == seen or arrival == seen.untimed() }
  }

  claim every seen in result.sightings {
    if is_destination(seen.reply.address, trace, directory) {
      result.arrivals.has(seen) or result.arrivals.has(seen.untimed())
    }
  }

  // No other router's time can make a trace look quick, and none of the destination's is
  // overlooked.
  claim if result.time() is some(time) {
    any replies in trace.hops {
      any reply in replies {
        reply.time == time and is_destinations_time(reply, replies, trace, directory)
      }
    }
  }

  claim every replies in trace.hops {
    every reply in replies {
      if reply.time is some(time) and is_destinations_time(reply, replies, trace, directory) {
        result.time() is some(least) and least <= time
      }
    }
  }

  // A router comes straight after a gap just if the hop before it was silent.
  claim every at in 1..result.steps.size {
    if not result.steps[at].places.any(place => place.is_silent()) and result.steps[at].hop > 1 {
      result.steps[at - 1].places.any(place => place.is_silent())
        == trace.hops[result.steps[at].hop - 2].is_empty()
    }
  }

  hops = points_by_hop(location, trace, directory)

  // This step only makes the proof about gaps quicker.
  prove every at, replies in trace.hops { hops[at + 1].is_empty() == replies.is_empty() }

  ends = trace.destinations().map(address => identify_shared(address, directory))
  var sightings = List<Sighting>(), arrivals = List<Sighting>()
  for index, replies in trace.hops {
    invariant every seen in sightings {
      if is_destination(seen.reply.address, trace, directory) {
        arrivals.has(seen) or arrivals.has(seen.untimed())
      }
    }

    invariant every arrival in arrivals {
      if arrival.reply.time is not none {
        any row in trace.hops {
          row.has(arrival.reply) and is_destinations_time(arrival.reply, row, trace, directory)
        }
      }
    }

    invariant every row in trace.hops[..index] {
      every reply in row {
        if is_destinations_time(reply, row, trace, directory) {
          any arrival in arrivals { arrival.reply == reply }
        }
      }
    }

    origin = origin_after(hops[..index + 1], directory)
    answers = replies.map(reply => Sighting {
      hop: index + 1,
      point: identify(reply.address, origin, trace, directory),
      reply,
    })

    prove every seen in answers {
      ends.has(seen.point) == is_destination(seen.reply.address, trace, directory)
    }

    arrivals.append(arrivals_among(answers, ends))
    sightings.append(answers)
  }

  Route { location, steps: measure_gaps(number, hops), sightings, arrivals }
}

// Those of one hop's answers that came from one of `ends`. They only keep an mtr row's time if all
// of them did.
fn arrivals_among(answers: [Sighting], ends: [Point]) -> List<Sighting> {
  has_others = answers.any(seen => not ends.has(seen.point))
  answers
    .filter(seen => ends.has(seen.point))
    .map(seen => if seen.reply.is_row_time and has_others { seen.untimed() } else { seen })
}

// The quickest round trip to the destination.
pub fn Route.time(self) -> Milliseconds? {
  @arrivals.filter_map(arrival => arrival.reply.time).min()
}

// The destinations that at least one route reached.
pub fn destinations(all: [Route]) -> Set<Place> {
  Set.of(all.flat_map(route => route.arrivals.map(arrival => Place.known(arrival.point))))
}

// The location, and then the routers that answered each hop.
pub fn points_by_hop(location: Str, trace: Trace, directory: Directory) -> List<List<Point>> {
  claim result.size == trace.hops.size + 1 and result[0] == [Point.location(location)]
  claim every at, replies in trace.hops {
    are_senders(
      result[at + 1],
      replies,
      origin_after(result[..at + 1], directory),
      trace,
      directory,
    )
  }

  var hops: List<List<Point>> = [[:location(location)]]
  for replies in trace.hops {
    hops.push(senders(replies, origin_after(hops, directory), trace, directory))
  }

  hops
}

// Whether a public or listed router answered this hop, and only others answered each later one.
spec fn is_last_landmark(last: Int, hops: [List<Point>], directory: Directory) -> Bool {
  0 <= last < hops.size
    and (any point in hops[last] { is_public_or_listed(point, directory) })
    and every later in last + 1..hops.size {
      not hops[later].is_empty()
        and every point in hops[later] { not is_public_or_listed(point, directory) }
    }
}

// What a private address at the next hop goes by: the public and listed routers of the last hop
// that had any, unless there has been silence since. Otherwise it's the location, which is hop 0.
fn origin_after(hops: [List<Point>], directory: Directory) -> List<Point> {
  require not hops.is_empty()
  claim every last in 0..hops.size {
    if is_last_landmark(last, hops, directory) {
      every point: Point {
        result.has(point) == (hops[last].has(point) and is_public_or_listed(point, directory))
      }
    }
  }

  claim if every last in 0..hops.size { not is_last_landmark(last, hops, directory) } {
    result == hops[0]
  }

  for points in reverse hops {
    if points.is_empty() { break }
    landmarks = points.filter(point => is_public_or_listed(point, directory))
    if not landmarks.is_empty() { return landmarks }
  }

  hops[0]
}

fn is_public_or_listed(point: Point, directory: Directory) -> Bool {
  match point {
    :router(_) => true
    :address(address) => not directory.is_local(address)  // It may be a private destination.
    :location(_) | :local(_, _) => false
  }
}

fn senders(replies: [Reply], origin: [Point], trace: Trace, directory: Directory) -> List<Point> {
  claim are_senders(result, replies, origin, trace, directory)
  claim every point in result { result.count_of(point) == 1 }

  var points = List<Point>()
  for reply in replies {
    points.push_unique(identify(reply.address, origin, trace, directory))
  }

  // The order in which a hop's routers answered mustn't keep gaps or private addresses apart.
  points.sorted_by(point => "{point}")
}

spec fn is_unlisted_private(address: Addr, directory: Directory) -> Bool {
  directory.router_name(address) is none and directory.is_local(address)
}

fn identify(address: Addr, origin: [Point], trace: Trace, directory: Directory) -> Point {
  claim is_public_or_listed(result, directory) == not is_unlisted_private(address, directory)

  point = identify_shared(address, directory)
  if is_public_or_listed(point, directory) or trace.destinations().has(address) { return point }
  :local(origin, address)
}

// The router of an address that means the same everywhere.
fn identify_shared(address: Addr, directory: Directory) -> Point {
  if directory.router_name(address) is some(name) { :router(name) } else { :address(address) }
}

// Rule 2: when an address in one trace is the same router as an address in another.
pub proof fn same_router(
  directory: Directory,
  address: Addr,
  origin: [Point],
  trace: Trace,
  other: Addr,
  other_origin: [Point],
  other_trace: Trace,
) {
  spec is_same = identify(address, origin, trace, directory)
    == identify(other, other_origin, other_trace, directory)

  // Different addresses are one router only as aliases.
  claim if address != other { is_same == are_aliases(address, other, directory) }

  // A private address goes by its origin, except in traces that are headed for it.
  spec is_end = trace.destinations().has(address)
  spec is_other_end = other_trace.destinations().has(address)
  claim if address == other {
    is_same
      == (directory.router_name(address) is not none
        or not directory.is_local(address)
        or (is_end and is_other_end)
        or (not is_end and not is_other_end and origin == other_origin))
  }
}

// Rule 9: every location may have a 10.0.0.1 on its way out, and no other location passes that one.
pub proof fn way_out_is_never_shared(
  directory: Directory,
  location: Str,
  trace: Trace,
  at: Size,
  other_location: Str,
  other_trace: Trace,
) {
  require location != other_location, at < trace.hops.size
  require every earlier in 0..at {
    every reply in trace.hops[earlier] { is_unlisted_private(reply.address, directory) }
  }

  claim every point in points_by_hop(location, trace, directory)[at + 1] {
    if any points in points_by_hop(other_location, other_trace, directory) { points.has(point) } {
      any reply in trace.hops[at] {
        point == identify_shared(reply.address, directory)
          and (not is_unlisted_private(reply.address, directory)
            or trace.destinations().has(reply.address))
      }
    }
  }

  // No earlier hop has a router to go by, so the origin is the location.
  hops = points_by_hop(location, trace, directory)
  prove every hop in 0..at + 1 {
    every point in hops[hop] { not is_public_or_listed(point, directory) }
  }
}

// Whether a step says just what the hops that it covers recorded.
spec fn is_faithful(step: Step, route: Int, hops: [List<Point>]) -> Bool {
  end = step.hop + step.length
  if step.length == 0 or end > hops.size { return false }
  if not hops[step.hop].is_empty() {
    return step.length == 1 and step.places == hops[step.hop].map(point => Place.known(point))
  }

  step.hop > 0
    and not hops[step.hop - 1].is_empty()
    and (every hop in step.hop..end { hops[hop].is_empty() })
    and step.places.size == 1
    and match step.places[0] {
      :known(_) => false
      :gap(gap) => end < hops.size
        and not hops[end].is_empty()
        and gap.length == step.length
        and gap.before == hops[step.hop - 1]
        and gap.after == hops[end]
      :lost(owner, length) => end == hops.size and owner == route and length == step.length
    }
}

// Whether the steps cover every hop once, in order, and say just what was recorded.
pub spec fn covers(steps: [Step], route: Int, hops: [List<Point>]) -> Bool {
  not steps.is_empty()
    and steps[0].hop == 0
    and (every at in 1..steps.size { steps[at].hop == steps[at - 1].hop + steps[at - 1].length })
    and steps[steps.size - 1].hop + steps[steps.size - 1].length == hops.size
    and every step in steps { is_faithful(step, route, hops) }
}

// Whether the step is a hop at which a router answered, or the location.
pub spec fn is_answered(step: Step) -> Bool {
  step.length == 1 and every place in step.places { place is :known(_) }
}

// What `covers` says of the steps alone: they're in order, and a gap lies between two answers.
pub spec fn is_well_formed(steps: [Step]) -> Bool {
  not steps.is_empty()
    and steps[0].hop == 0
    and is_answered(steps[0])
    and every at in 1..steps.size {
      steps[at].hop == steps[at - 1].hop + steps[at - 1].length
        and steps[at].length > 0
        and (is_answered(steps[at])
          or (is_answered(steps[at - 1])
            and steps[at].places.size == 1
            and match steps[at].places[0] {
              :known(_) => false
              :gap(gap) => gap.length == steps[at].length
              :lost(_, _) => at == steps.size - 1
            }))
    }
}

// Makes a step of each hop that answered, and one of each stretch of silent hops.
fn measure_gaps(route: Int, hops: [List<Point>]) -> List<Step> {
  require not hops.is_empty() and not hops[0].is_empty()

  // The steps cover every hop once, in order.
  claim not result.is_empty() and result[0].hop == 0
  claim every at in 1..result.size { result[at].hop == result[at - 1].hop + result[at - 1].length }
  claim result[result.size - 1].hop + result[result.size - 1].length == hops.size
  claim every step in result { is_faithful(step, route, hops) }

  var steps = List<Step>(), hop: Size = 0
  while hop < hops.size {
    step = step_at(route, hops, hop)
    hop += step.length
    steps.push(step)
  }

  steps
}

fn step_at(route: Int, hops: [List<Point>], hop: Size) -> Step {
  if not hops[hop].is_empty() {
    return Step { hop, length: 1, places: hops[hop].map(point => Place.known(point)) }
  }

  some(length) = hops[hop..].find_where(points => not points.is_empty())
    else return Step { hop, length: hops.size - hop, places: [:lost(route, hops.size - hop)] }

  Step {
    hop,
    length,
    places: [:gap(Gap { before: hops[hop - 1], length, after: hops[hop + length] })],
  }
}
