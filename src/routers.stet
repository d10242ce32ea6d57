// Decides which addresses are one router.
part proofs/routers

import addr { Addr }
import ./directory { Directory }
import ./traces { Reply, Trace }

// Something that's known to be on a route.
pub type Point =
  | location(Text)
  | router(Text)  // one that the table names
  | address(Addr)
  // A private address that the table doesn't list. It's only one router within its scope, which is
  // a location or some earlier routers.
  | private(scope: List<Point>, address: Addr)

// Whether the points are just the routers that sent these replies.
spec fn are_senders(
  points: [Point],
  replies: [Reply],
  scope: [Point],
  trace: Trace,
  directory: Directory,
) -> Bool {
  (every reply in replies { points.has(identify(reply.address, scope, trace, directory)) })
    and every point in points {
      any reply in replies {
        identify(reply.address, scope, trace, directory) returns _
          and point == identify(reply.address, scope, trace, directory)
      }
    }
}

pub spec fn are_aliases(address: Addr, other: Addr, directory: Directory) -> Bool {
  directory.router_name(address) is not none
    and directory.router_name(address) == directory.router_name(other)
}

// The location, and then the routers that answered each hop.
pub fn points_by_hop(location: Str, trace: Trace, directory: Directory) -> List<List<Point>> {
  claim result.size == trace.hops.size + 1 and result[0] == [Point.location(location)]
  claim every at, replies in trace.hops {
    are_senders(result[at + 1], replies, scope_after(result[..at + 1], directory), trace, directory)
  }

  var hops: List<List<Point>> = [[:location(location)]]
  for replies in trace.hops {
    hops.push(senders(replies, scope_after(hops, directory), trace, directory))
  }

  hops
}

// Whether a public or listed router answered this hop, and only others answered each later one.
spec fn is_last_landmark(last: Int, hops: [List<Point>], directory: Directory) -> Bool {
  0 <= last < hops.size
    and (any point in hops[last] { is_public_or_listed(point, directory) })
    and every later in last + 1..hops.size {
      not hops[later].is_empty()
        and every point in hops[later] { not is_public_or_listed(point, directory) }
    }
}

// The scope of a private address at the next hop: the public and listed routers of the last hop
// that had any, unless there has been silence since. Otherwise it's the location, which is hop 0.
pub fn scope_after(hops: [List<Point>], directory: Directory) -> List<Point> {
  require not hops.is_empty()
  claim every last in 0..hops.size {
    if is_last_landmark(last, hops, directory) {
      every point: Point {
        result.has(point) == (hops[last].has(point) and is_public_or_listed(point, directory))
      }
    }
  }

  claim if every last in 0..hops.size { not is_last_landmark(last, hops, directory) } {
    result == hops[0]
  }

  for points in reverse hops {
    if points.is_empty() { break }
    landmarks = points.filter(point => is_public_or_listed(point, directory))
    if not landmarks.is_empty() { return landmarks }
  }

  hops[0]
}

fn is_public_or_listed(point: Point, directory: Directory) -> Bool {
  match point {
    :router(_) => true
    // It may be a private destination.
    :address(address) => not directory.is_unowned_private(address)
    :location(_) | :private(_, _) => false
  }
}

fn senders(replies: [Reply], scope: [Point], trace: Trace, directory: Directory) -> List<Point> {
  claim are_senders(result, replies, scope, trace, directory)
  claim every point in result { result.count_of(point) == 1 }

  var points = List<Point>()
  for reply in replies {
    points.push_unique(identify(reply.address, scope, trace, directory))
  }

  // The order in which a hop's routers answered mustn't keep gaps or private addresses apart.
  points.sorted_by(point => "{point}")
}

spec fn is_unlisted_private(address: Addr, directory: Directory) -> Bool {
  directory.router_name(address) is none and directory.is_unowned_private(address)
}

pub fn identify(address: Addr, scope: [Point], trace: Trace, directory: Directory) -> Point {
  claim is_public_or_listed(result, directory) == not is_unlisted_private(address, directory)

  point = identify_shared(address, directory)
  if is_public_or_listed(point, directory) or trace.destinations().has(address) { return point }
  :private(scope, address)
}

// The router of an address that means the same everywhere.
pub fn identify_shared(address: Addr, directory: Directory) -> Point {
  if directory.router_name(address) is some(name) { :router(name) } else { :address(address) }
}
