// The terms in which the claims on delays are stated.
part of delays

// Whether a route with this health passed the leg, which added this much to it.
spec fn has_added(
  leg: Leg,
  time: Milliseconds,
  number: Int,
  wanted: Health,
  all: [Route],
  healths: [Health],
) -> Bool {
  opaque
  0 <= number < all.size
    and number < healths.size
    and healths[number] == wanted
    and is_well_formed(all[number].steps)
    and legs.measure(all[number]) returns _
    and any one in legs.measure(all[number]) { one.leg == leg and one.added == time }
}

// Whether the group has just the times that the leg added to routes with this health.
spec fn are_samples_of(
  group: [Sample],
  leg: Leg,
  wanted: Health,
  all: [Route],
  healths: [Health],
) -> Bool {
  (every sample in group {
    has_added(leg, sample.measured.added, sample.route, wanted, all, healths)
  })
    and every time: Milliseconds, number: Int {
      if has_added(leg, time, number, wanted, all, healths) {
        any sample in group { sample.route == number and sample.measured.added == time }
      }
    }
}

// Whether the range is just that of the times over the limit that the leg added to slow routes.
spec fn has_true_range(delay: Delay, limit: Milliseconds, all: [Route], healths: [Health]) -> Bool {
  opaque
  limit < delay.added.least <= delay.added.most
    and (any number: Int {
      has_added(delay.leg, delay.added.least, number, :slow, all, healths)
    })
    and (any number: Int {
      has_added(delay.leg, delay.added.most, number, :slow, all, healths)
    })
    and every time: Milliseconds, number: Int {
      if has_added(delay.leg, time, number, :slow, all, healths) and time > limit {
        delay.added.least <= time <= delay.added.most
      }
    }
}

// Whether the locations are just those of the same routes.
spec fn has_true_locations(
  delay: Delay,
  limit: Milliseconds,
  all: [Route],
  healths: [Health],
) -> Bool {
  opaque
  (every name in delay.locations {
    any time: Milliseconds, number: Int {
      has_added(delay.leg, time, number, :slow, all, healths)
        and time > limit
        and 0 <= number < all.size
        and all[number].location == name
    }
  })
    and every time: Milliseconds, number: Int {
      if has_added(delay.leg, time, number, :slow, all, healths) and time > limit {
        0 <= number < all.size and delay.locations.has(all[number].location)
      }
    }
}

// Whether the healthy range is just that of the healthy routes, or is none if none has the leg.
spec fn has_true_healthy_range(delay: Delay, all: [Route], healths: [Health]) -> Bool {
  opaque
  (every time: Milliseconds, number: Int {
    if has_added(delay.leg, time, number, :healthy, all, healths) {
      delay.healthy is some(usual) and usual.least <= time <= usual.most
    }
  })
    and if delay.healthy is some(usual) {
      (any number: Int {
        has_added(delay.leg, usual.least, number, :healthy, all, healths)
      })
        and any number: Int {
          has_added(delay.leg, usual.most, number, :healthy, all, healths)
        }
    } else {
      true
    }
}

// Rule 11: whether the link leads to the leg's end, and from a gap of its length if it has one.
spec fn is_link_of(leg: Leg, number: Int, merged: Network) -> Bool {
  opaque
  merged.links.get(number) is some(link)
    and merged.places.get(link.from) is some(from)
    and merged.places.get(link.to) is some(to)
    and leg.to.has(to)
    and if leg.silent_hops == 0 {
      leg.from.has(from) and from is :known(_)
    } else {
      from is :gap(gap) and gap.length == leg.silent_hops
    }
}

// Whether the sample's step is where its route passed the leg.
spec fn is_at(sample: Sample, leg: Leg, all: [Route]) -> Bool {
  opaque
  sample.route < all.size and legs.is_leg_to(sample.measured.step, leg, all[sample.route].steps)
}

spec fn leads_to_step(number: Int, sample: Sample, merged: Network) -> Bool {
  opaque
  merged.paths.get(sample.route) is some(path)
    and 1 <= sample.measured.step < path.size
    and merged.links.get(number) is some(link)
    and path[sample.measured.step].has(link.to)
    and any node in path[sample.measured.step - 1] {
      merged.outgoing.get(node) is some(numbers) and numbers.has(number)
    }
}

proof fn link_is_on_its_leg(number: Int, sample: Sample, leg: Leg, merged: Network, all: [Route]) {
  require network.is_network_of(merged, all),
    is_at(sample, leg, all),
    leads_to_step(number, sample, merged)
  claim is_link_of(leg, number, merged)
}
