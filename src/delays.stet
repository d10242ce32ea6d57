// Finds the legs at which slow traces lose time.
import ./legs { Leg, Measurement }
import ./network { Network }
import ./routes { Route }
import ./suspects { Health }
import ./traces { Milliseconds }

pub data Range { least: Milliseconds, most: Milliseconds }

// `added` and `locations` cover just the times that the leg added over the limit to a slow trace.
pub data Delay {
  leg: Leg,
  added: Range,
  locations: List<Text>,
  healthy: Range?,
  link: Int,  // where its tag goes
}

data Sample { route: Size, measured: Measurement }

// Returns each leg that adds more than `limit` to a slow trace.
pub fn find(merged: Network, all: [Route], healths: [Health], limit: Milliseconds) -> List<Delay> {
  require healths.size == all.size
  proved require every route in all { routes.is_well_formed(route.steps) }

  healthy = samples(:healthy, all, healths).group_by(sample => sample.measured.leg)
  samples(:slow, all, healths)
    .filter(sample => sample.measured.added > limit)
    .group_by(sample => sample.measured.leg)
    .map((leg, over) => Delay {
      leg,
      added: range_of(over),
      locations: Set.of(over.map(sample => all[sample.route].location)).keys().sorted(),
      healthy: healthy.get(leg).map(usual => range_of(usual)),
      link: last_link(merged, over[0]),
    })
}

fn samples(wanted: Health, all: [Route], healths: [Health]) -> List<Sample> {
  proved require every route in all { routes.is_well_formed(route.steps) }

  var found = List<Sample>()
  for number, route in all {
    if healths[number] != wanted { continue }
    found.append(legs.measure(route).map(measured => Sample { route: number, measured }))
  }

  found
}

// A link to the end of the sample's leg, which leaves its gap if it has one. Of several, the one
// with the fewest routes says the least about other traces.
fn last_link(merged: Network, sample: Sample) -> Int {
  path = merged.paths[sample.route]
  end = sample.measured.step
  path[end - 1]
      .flat_map(node => merged.outgoing[node])
      .filter(link => path[end].has(merged.links[link].to))
      .min_by(link => merged.links[link].routes.size)
    else panic("a route's steps are linked")
}

fn range_of(group: [Sample]) -> Range {
  times = group.map(sample => sample.measured.added)
  (some(least), some(most)) = (times.min(), times.max()) else panic("a group has a sample")
  Range { least, most }
}
