// Finds the legs at which slow traces lose time.
part proofs/delays

import ./gaps { is_well_formed }
import ./legs { Leg, Measurement }
import ./network { Network }
import ./routes { Route }
import ./suspects { Health }
import ./traces { Milliseconds }

pub data Range { least: Milliseconds, most: Milliseconds }

// `added` and `locations` cover just the times that the leg added over the limit to a slow trace.
pub data Delay {
  leg: Leg,
  added: Range,
  locations: List<Text>,
  healthy: Range?,
  link: Int,  // where its tag goes
}

data Sample { route: Size, measured: Measurement }

// Returns each leg that adds more than `limit` to a slow trace.
pub fn find(merged: Network, all: [Route], healths: [Health], limit: Milliseconds) -> List<Delay> {
  require healths.size == all.size
  proved require every route in all { is_well_formed(route.steps) }
  proved require network.is_network_of(merged, all)

  claim every leg: Leg, time: Milliseconds, number: Int {
    if has_added(leg, time, number, :slow, all, healths) and time > limit {
      any delay in result { delay.leg == leg }
    }
  }

  claim every at, delay in result {
    every other in result[..at] { other.leg != delay.leg }
  }

  claim every delay in result {
    has_true_range(delay, limit, all, healths)
      and has_true_locations(delay, limit, all, healths)
      and has_true_healthy_range(delay, all, healths)
      and is_link_of(delay.leg, delay.link, merged)
  }

  healthy = samples(:healthy, all, healths)
  slow = samples(:slow, all, healths)
  var found = List<Delay>()
  for leg, group in slow {
    invariant every delay in found { not _rest.has(delay.leg) }

    invariant every done: Leg, time: Milliseconds, number: Int {
      if has_added(done, time, number, :slow, all, healths)
          and time > limit
          and not _rest.has(done) {
        any delay in found { delay.leg == done }
      }
    }

    if sum_up(leg, group, healthy.get(leg) else [], limit, merged, all, healths) is some(delay) {
      found.push(delay)
    }
  }

  found
}

// Returns none if the leg adds no more than the limit to any slow trace.
fn sum_up(
  leg: Leg,
  slow: [Sample],
  healthy: [Sample],
  limit: Milliseconds,
  merged: Network,
  all: [Route],
  healths: [Health],
) -> Delay? {
  proved require are_samples_of(slow, leg, :slow, all, healths),
    are_samples_of(healthy, leg, :healthy, all, healths)
  proved require network.is_network_of(merged, all)
  proved require every sample in slow { is_at(sample, leg, all) }
  claim (result is none) == every sample in slow { sample.measured.added <= limit }
  claim if result is some(delay) {
    delay.leg == leg and has_true_range(delay, limit, all, healths)
  }

  claim if result is some(delay) { has_true_locations(delay, limit, all, healths) }
  claim if result is some(delay) { has_true_healthy_range(delay, all, healths) }
  claim if result is some(delay) { is_link_of(leg, delay.link, merged) }

  over = slow.filter(sample => sample.measured.added > limit)
  if over.is_empty() { return none }
  link = last_link(merged, over[0])
  proof link_is_on_its_leg(link, over[0], leg, merged, all)
  Delay {
    leg,
    added: range_of(over),
    locations: locations_of(over, all),
    healthy: if healthy.is_empty() { none } else { range_of(healthy) },
    link,
  }
}

// The samples of each leg that a route with this health passed.
fn samples(wanted: Health, all: [Route], healths: [Health]) -> Map<Leg, List<Sample>> {
  proved require every route in all { is_well_formed(route.steps) }
  claim every leg, group in result {
    every sample in group { is_at(sample, leg, all) }
  }

  claim every leg, group in result { are_samples_of(group, leg, wanted, all, healths) }

  claim every leg: Leg, time: Milliseconds, number: Int {
    if has_added(leg, time, number, wanted, all, healths) { result.has(leg) }
  }

  list_samples(wanted, all, healths).group_by(sample => sample.measured.leg)
}

fn list_samples(wanted: Health, all: [Route], healths: [Health]) -> List<Sample> {
  proved require every route in all { is_well_formed(route.steps) }
  claim every sample in result { is_at(sample, sample.measured.leg, all) }
  claim every sample in result {
    has_added(sample.measured.leg, sample.measured.added, sample.route, wanted, all, healths)
  }

  claim every leg: Leg, time: Milliseconds, number: Int {
    if has_added(leg, time, number, wanted, all, healths) {
      any sample in result {
        sample.route == number and sample.measured.leg == leg and sample.measured.added == time
      }
    }
  }

  var found = List<Sample>()
  for number, route in all {
    if healths[number] != wanted { continue }
    found.append(legs.measure(route).map(measured => Sample { route: number, measured }))
  }

  found
}

fn locations_of(group: [Sample], all: [Route]) -> List<Text> {
  claim every sample in group {
    sample.route < all.size and result.has(all[sample.route].location)
  }

  claim every name in result {
    any sample in group { all[sample.route].location == name }
  }

  Set.of(group.map(sample => all[sample.route].location)).keys().sorted()
}

// A link to the end of the sample's leg, which leaves its gap if it has one. Of several, the one
// with the fewest routes says the least about other traces.
fn last_link(merged: Network, sample: Sample) -> Int {
  claim leads_to_step(result, sample, merged)

  path = merged.paths[sample.route]
  end = sample.measured.step
  path[end - 1]
      .flat_map(node => merged.outgoing[node])
      .filter(link => path[end].has(merged.links[link].to))
      .min_by(link => merged.links[link].routes.size)
    else panic("a route's steps are linked")
}

fn range_of(group: [Sample]) -> Range {
  claim every sample in group { result.least <= sample.measured.added <= result.most }
  claim any sample in group { sample.measured.added == result.least }
  claim any sample in group { sample.measured.added == result.most }

  times = group.map(sample => sample.measured.added)
  (some(least), some(most)) = (times.min(), times.max()) else panic("a group has a sample")
  Range { least, most }
}
