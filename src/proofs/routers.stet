// Compares the routers of two traces, which no claim on a single call can.
part of routers

// Rule 2: when an address in one trace is the same router as an address in another.
pub proof fn same_router(
  directory: Directory,
  address: Addr,
  scope: [Point],
  trace: Trace,
  other: Addr,
  other_scope: [Point],
  other_trace: Trace,
) {
  spec is_same = identify(address, scope, trace, directory)
    == identify(other, other_scope, other_trace, directory)

  // Different addresses are one router only as aliases.
  claim if address != other { is_same == are_aliases(address, other, directory) }

  // A private address is one router within its scope, except in traces that are headed for it.
  spec is_end = trace.destinations().has(address)
  spec is_other_end = other_trace.destinations().has(address)
  claim if address == other {
    is_same
      == (directory.router_name(address) is not none
        or not directory.is_unowned_private(address)
        or (is_end and is_other_end)
        or (not is_end and not is_other_end and scope == other_scope))
  }
}

// Rule 9: every location may have a 10.0.0.1 on its way out, and no other location passes that one.
pub proof fn way_out_is_never_shared(
  directory: Directory,
  location: Str,
  trace: Trace,
  at: Size,
  other_location: Str,
  other_trace: Trace,
) {
  require location != other_location, at < trace.hops.size
  require every earlier in 0..at {
    every reply in trace.hops[earlier] { is_unlisted_private(reply.address, directory) }
  }

  claim every point in points_by_hop(location, trace, directory)[at + 1] {
    if any points in points_by_hop(other_location, other_trace, directory) { points.has(point) } {
      any reply in trace.hops[at] {
        point == identify_shared(reply.address, directory)
          and (not is_unlisted_private(reply.address, directory)
            or trace.destinations().has(reply.address))
      }
    }
  }

  // No earlier hop has a router to go by, so the scope is the location.
  hops = points_by_hop(location, trace, directory)
  prove every hop in 0..at + 1 {
    every point in hops[hop] { not is_public_or_listed(point, directory) }
  }
}
