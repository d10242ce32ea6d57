// The terms in which the claims on sightings and arrivals are stated, and a lemma for them.
part of answers

spec fn is_destination(address: Addr, trace: Trace, directory: Directory) -> Bool {
  any end in trace.destinations() { end == address or are_aliases(end, address, directory) }
}

// Whether nobody but a destination can have given the time of this reply, which is one of a hop's.
spec fn is_destinations_time(
  reply: Reply,
  replies: [Reply],
  trace: Trace,
  directory: Directory,
) -> Bool {
  is_destination(reply.address, trace, directory)
    and (not reply.is_row_time
      or every other in replies { is_destination(other.address, trace, directory) })
}

// Whether just the answers of a destination, or of an alias of one, say that the trace arrived. And
// traces converge: a destination is never a different router at each location.
pub spec fn is_where_it_arrived(
  arrival: Arrival?,
  sightings: [Sighting],
  trace: Trace,
  directory: Directory,
) -> Bool {
  reached = arrival?.points else []
  (every point in reached {
    point is not :private(_, _) and any seen in sightings {
      seen.point == point and is_destination(seen.reply.address, trace, directory)
    }
  })
    and every seen in sightings {
      if is_destination(seen.reply.address, trace, directory) { reached.has(seen.point) }
    }
}

// Whether no other router's time makes the trace look quick, and none of the destination's is
// overlooked.
pub spec fn is_when_it_arrived(
  quickest: Milliseconds?,
  trace: Trace,
  directory: Directory,
) -> Bool {
  (quickest is none or any replies in trace.hops {
    any reply in replies {
      reply.time == quickest and is_destinations_time(reply, replies, trace, directory)
    }
  })
    and every replies in trace.hops {
      every reply in replies {
        if reply.time is some(time) and is_destinations_time(reply, replies, trace, directory) {
          quickest is some(least) and least <= time
        }
      }
    }
}

// Whether the point is the router of one of the trace's destinations.
spec fn is_end(point: Point, trace: Trace, directory: Directory) -> Bool {
  any end in trace.destinations() {
    identify_shared(end, directory) returns _ and point == identify_shared(end, directory)
  }
}

spec fn is_sighting_of(seen: Sighting, trace: Trace, directory: Directory) -> Bool {
  1 <= seen.hop <= trace.hops.size
    and trace.hops[seen.hop - 1].has(seen.reply)
    and is_end(seen.point, trace, directory) == is_destination(seen.reply.address, trace, directory)
}

spec fn are_seen(replies: [Reply], hop: Int, sightings: [Sighting]) -> Bool {
  every reply in replies {
    any seen in sightings { seen.hop == hop and seen.reply == reply }
  }
}

// Whether each sighting is of one of the trace's replies, and each reply has a sighting.
pub spec fn are_sightings_of(sightings: [Sighting], trace: Trace, directory: Directory) -> Bool {
  (every seen in sightings { is_sighting_of(seen, trace, directory) })
    and every at, replies in trace.hops { are_seen(replies, at + 1, sightings) }
}

// The sightings whose times count are just the replies whose times are a destination's.
proof fn timed_are_the_destinations(
  timed: [Sighting],
  ends: [Point],
  sightings: [Sighting],
  trace: Trace,
  directory: Directory,
) {
  require are_sightings_of(sightings, trace, directory)
  require every point: Point { ends.has(point) == is_end(point, trace, directory) }
  require every seen: Sighting {
    timed.has(seen)
      == (sightings.has(seen)
        and ends.has(seen.point)
        and not seen.is_time_in_doubt(ends, sightings))
  }

  claim every seen in timed {
    is_sighting_of(seen, trace, directory)
      and is_destinations_time(seen.reply, trace.hops[seen.hop - 1], trace, directory)
  }

  claim every replies in trace.hops {
    every reply in replies {
      if is_destinations_time(reply, replies, trace, directory) {
        any seen in timed { seen.reply == reply }
      }
    }
  }

  prove every seen in sightings {
    (ends.has(seen.point) and not seen.is_time_in_doubt(ends, sightings))
      == is_destinations_time(seen.reply, trace.hops[seen.hop - 1], trace, directory)
  }
}
