// Measures how much time each leg of a route adds.
import ./routes { Place, Route }
import ./traces { Milliseconds }

// From the location or a hop that answered, to the next hop that answered.
pub data Leg { from: List<Place>, silent_hops: Int, to: List<Place> }

// One time that a route passed a leg. `step` is the number of the step at which the leg ends.
pub data Measurement { leg: Leg, step: Size, added: Milliseconds }

// Returns the route's legs in order, apart from those that can't be measured.
pub fn measure(route: Route) -> List<Measurement> {
  var measured = List<Measurement>(), start: Size = 0
  for end in 1..route.steps.size {
    from = route.steps[start]
    to = route.steps[end]
    if to.places[0].is_silent() { continue }
    if lasting_time(route, from.hop) is some(before)
        and lasting_time(route, to.hop) is some(after) {
      leg = Leg { from: from.places, silent_hops: to.hop - from.hop - 1, to: to.places }
      measured.push(Measurement { leg, step: end, added: after - before })
    }

    start = end
  }

  measured
}

// A busy router answers late, so a hop's time only counts as far as the later answers bear it out.
// Returns none if the hop has no time, or if neither a later hop nor the destination has one.
fn lasting_time(route: Route, hop: Int) -> Milliseconds? {
  if hop == 0 { return 0 }
  own = try quickest_answer(route, other => other == hop)
  later = quickest_answer(route, other => other > hop)
  min(own, try [later, route.time()].filter_map(time => time).min())
}

fn quickest_answer(route: Route, is_wanted: fn(Int) -> Bool) -> Milliseconds? {
  route.sightings.filter_map(seen => if is_wanted(seen.hop) { seen.reply.time } else { none }).min()
}
