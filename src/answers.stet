// Says who gave each of a trace's answers and times, and so whether the trace arrived, and when.
part proofs/answers

import addr { Addr }
import ./directory { Directory }
import ./routers { Point, are_aliases, identify, identify_shared, scope_after }
import ./traces { Milliseconds, Reply, RoundTrip, Trace }

pub data Sighting { hop: Int, point: Point, reply: Reply }

pub data Arrival {
  points: List<Point>,  // the destinations that answered
  time: RoundTrip?,     // the quickest that only a destination can have given
} where not points.is_empty()

// Returns a sighting for each reply. `hops` is what `points_by_hop` made of the trace.
pub fn sightings_of(trace: Trace, hops: [List<Point>], directory: Directory) -> List<Sighting> {
  claim are_sightings_of(result, trace, directory)

  var sightings = List<Sighting>()
  for index, replies in trace.hops {
    invariant every seen in sightings { is_sighting_of(seen, trace, directory) }
    invariant every at in 0..index { are_seen(trace.hops[at], at + 1, sightings) }

    scope = scope_after(hops[..index + 1], directory)
    row = replies.map(reply => Sighting {
      hop: index + 1,
      point: identify(reply.address, scope, trace, directory),
      reply,
    })

    prove every seen in row {
      is_end(seen.point, trace, directory) == is_destination(seen.reply.address, trace, directory)
    }

    sightings.append(row)
  }

  sightings
}

// Returns none if no destination answered.
pub fn arrival_of(sightings: [Sighting], trace: Trace, directory: Directory) -> Arrival? {
  proved require are_sightings_of(sightings, trace, directory)
  claim is_where_it_arrived(result, sightings, trace, directory)
  claim is_when_it_arrived(result?.time, trace, directory)

  ends = trace.destinations().map(address => identify_shared(address, directory))
  from_ends = sightings.filter(seen => ends.has(seen.point))
  if from_ends.is_empty() { return none }
  timed = from_ends.filter(seen => not seen.is_time_in_doubt(ends, sightings))
  proof timed_are_the_destinations(timed, ends, sightings, trace, directory)
  Arrival {
    points: from_ends.map(seen => seen.point),
    time: timed.filter_map(seen => seen.reply.time).min(),
  }
}

// Whether a router that isn't one of `routers` may have given this answer's time. That can happen
// in an mtr row, which has one time for all of its routers. `all` has the whole trace's sightings.
pub fn Sighting.is_time_in_doubt(self, routers: [Point], all: [Sighting]) -> Bool {
  @reply.is_row_time and all.any(other => other.hop == @hop and not routers.has(other.point))
}
