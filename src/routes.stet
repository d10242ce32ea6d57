// Turns a trace into a route: the places that it passed, named so that equal places may merge.
import addr { Addr }
import ./directory { Directory }
import ./gaps { Place, Step, covers, is_well_formed, measure_gaps }
import ./routers { Point, are_aliases, identify, identify_shared, scope_after, points_by_hop }
import ./traces { Milliseconds, Reply, Trace }

pub data Sighting { hop: Int, point: Point, reply: Reply }

fn Sighting.untimed(self) -> Sighting { Sighting { ..self, reply: Reply { ..@reply, time: none } } }

pub data Route {
  location: Text,
  steps: List<Step>,
  sightings: List<Sighting>,
  // The destination's answers, of which there are none if the trace never arrived. One has no time
  // here if a router that isn't a destination may have given it.
  arrivals: List<Sighting>,
}

spec fn is_destination(address: Addr, trace: Trace, directory: Directory) -> Bool {
  any end in trace.destinations() { end == address or are_aliases(end, address, directory) }
}

// Whether nobody but a destination can have given the time of this reply, which is one of a hop's.
spec fn is_destinations_time(
  reply: Reply,
  replies: [Reply],
  trace: Trace,
  directory: Directory,
) -> Bool {
  is_destination(reply.address, trace, directory)
    and (not reply.is_row_time
      or every other in replies { is_destination(other.address, trace, directory) })
}

// `number` has to be different for each route in a picture.
pub fn Route.new(number: Int, location: Str, trace: Trace, directory: Directory) -> Route {
  claim result.location == location and is_well_formed(result.steps)
  claim covers(result.steps, number, points_by_hop(location, trace, directory))

  // Traces converge: a destination is never a different router at each location.
  claim every arrival in result.arrivals { arrival.point is not :private(_, _) }

  // Just the answers of a destination, or of an alias of one, say that the trace arrived and when.
  claim every arrival in result.arrivals {
    is_destination(arrival.reply.address, trace, directory)
      and any seen in result.sightings { arrival == seen or arrival == seen.untimed() }
  }

  claim every seen in result.sightings {
    if is_destination(seen.reply.address, trace, directory) {
      result.arrivals.has(seen) or result.arrivals.has(seen.untimed())
    }
  }

  // No other router's time can make a trace look quick, and none of the destination's is
  // overlooked.
  claim if result.time() is some(time) {
    any replies in trace.hops {
      any reply in replies {
        reply.time == time and is_destinations_time(reply, replies, trace, directory)
      }
    }
  }

  claim every replies in trace.hops {
    every reply in replies {
      if reply.time is some(time) and is_destinations_time(reply, replies, trace, directory) {
        result.time() is some(least) and least <= time
      }
    }
  }

  // A router comes straight after a gap just if the hop before it was silent.
  claim every at in 1..result.steps.size {
    if not result.steps[at].places.any(place => place.is_silent()) and result.steps[at].hop > 1 {
      result.steps[at - 1].places.any(place => place.is_silent())
        == trace.hops[result.steps[at].hop - 2].is_empty()
    }
  }

  hops = points_by_hop(location, trace, directory)

  // This step only makes the proof about gaps quicker.
  prove every at, replies in trace.hops { hops[at + 1].is_empty() == replies.is_empty() }

  ends = trace.destinations().map(address => identify_shared(address, directory))
  var sightings = List<Sighting>(), arrivals = List<Sighting>()
  for index, replies in trace.hops {
    invariant every seen in sightings {
      if is_destination(seen.reply.address, trace, directory) {
        arrivals.has(seen) or arrivals.has(seen.untimed())
      }
    }

    invariant every arrival in arrivals {
      if arrival.reply.time is not none {
        any row in trace.hops {
          row.has(arrival.reply) and is_destinations_time(arrival.reply, row, trace, directory)
        }
      }
    }

    invariant every row in trace.hops[..index] {
      every reply in row {
        if is_destinations_time(reply, row, trace, directory) {
          any arrival in arrivals { arrival.reply == reply }
        }
      }
    }

    scope = scope_after(hops[..index + 1], directory)
    answers = replies.map(reply => Sighting {
      hop: index + 1,
      point: identify(reply.address, scope, trace, directory),
      reply,
    })

    prove every seen in answers {
      ends.has(seen.point) == is_destination(seen.reply.address, trace, directory)
    }

    arrivals.append(arrivals_among(answers, ends))
    sightings.append(answers)
  }

  Route { location, steps: measure_gaps(number, hops), sightings, arrivals }
}

// Those of one hop's answers that came from one of `ends`. They only keep an mtr row's time if all
// of them did.
fn arrivals_among(answers: [Sighting], ends: [Point]) -> List<Sighting> {
  has_others = answers.any(seen => not ends.has(seen.point))
  answers
    .filter(seen => ends.has(seen.point))
    .map(seen => if seen.reply.is_row_time and has_others { seen.untimed() } else { seen })
}

// The quickest round trip to the destination.
pub fn Route.time(self) -> Milliseconds? {
  @arrivals.filter_map(arrival => arrival.reply.time).min()
}

// The destinations that at least one route reached.
pub fn destinations(all: [Route]) -> Set<Place> {
  Set.of(all.flat_map(route => route.arrivals.map(arrival => Place.known(arrival.point))))
}
