// Measures how much time each leg of a route adds.
import ./gaps { Place, Step, is_answered, is_well_formed }
import ./routes { Route }
import ./traces { Milliseconds }

// From the location or a hop that answered, to the next hop that answered.
pub data Leg { from: List<Place>, silent_hops: Int, to: List<Place> }

// One time that a route passed a leg. `step` is the number of the step at which the leg ends.
pub data Measurement { leg: Leg, step: Size, added: Milliseconds }

// Whether a time limits a hop's lasting time: it's its own, a later hop's or the destination's.
spec fn limits(time: Milliseconds, hop: Int, route: Route) -> Bool {
  (any seen in route.sightings { seen.hop >= hop and seen.reply.time == time })
    or route.time() == time
}

// Whether the hop has a time, and a later hop or the destination has one to confirm it.
spec fn is_confirmed(hop: Int, route: Route) -> Bool {
  (any seen in route.sightings { seen.hop == hop and seen.reply.time is not none })
    and ((any seen in route.sightings { seen.hop > hop and seen.reply.time is not none })
      or route.time() is not none)
}

// The last step before `end` that answered.
spec fn start_of(end: Int, route: Route) -> Step {
  require is_well_formed(route.steps), 1 <= end < route.steps.size

  if is_answered(route.steps[end - 1]) { route.steps[end - 1] } else { route.steps[end - 2] }
}

// Rule 11: the leg has the routers on each side of any gap before `end`, and that gap's length.
pub spec fn is_leg_to(end: Int, leg: Leg, steps: [Step]) -> Bool {
  1 <= end < steps.size
    and is_answered(steps[end])
    and leg.to == steps[end].places
    and if is_answered(steps[end - 1]) {
      leg.silent_hops == 0 and leg.from == steps[end - 1].places
    } else {
      end >= 2
        and steps[end - 1].places is [:gap(gap)]
        and leg.silent_hops == gap.length > 0
        and leg.from == steps[end - 2].places
    }
}

spec fn is_measured_rightly(one: Measurement, route: Route) -> Bool {
  require is_well_formed(route.steps)

  is_leg_to(one.step, one.leg, route.steps)
    and lasting_time(route, start_of(one.step, route).hop) is some(before)
    and lasting_time(route, route.steps[one.step].hop) is some(after)
    and one.added.units == after.units - before.units
}

spec fn total_up_to(hop: Int, measured: [Measurement], route: Route) -> Int {
  measured.sum(one => if (route.steps.get(one.step)?.hop else 0) <= hop {
    one.added.units
  } else {
    0
  })
}

// Returns the route's legs in order, apart from those that can't be measured.
pub fn measure(route: Route) -> List<Measurement> {
  proved require is_well_formed(route.steps)

  // Just the legs whose ends both have a lasting time are measured, each once.
  claim every one in result { is_measured_rightly(one, route) }
  claim every at in 1..result.size { result[at - 1].step < result[at].step }
  claim every end in 1..route.steps.size {
    if is_answered(route.steps[end])
        and lasting_time(route, start_of(end, route).hop) is not none
        and lasting_time(route, route.steps[end].hop) is not none {
      any one in result { one.step == end }
    }
  }

  // Rule 10: no leg adds less than 0, and the legs never total more than a later answer.
  claim every one in result { one.added >= 0 }
  claim every seen in route.sightings {
    if seen.reply.time is some(time) { total_up_to(seen.hop, result, route) <= time.units }
  }

  claim if route.time() is some(time) { result.sum(one => one.added.units) <= time.units }

  var measured = List<Measurement>(), start: Size = 0
  for end in 1..route.steps.size {
    invariant start == if is_answered(route.steps[end - 1]) { end - 1 } else { end - 2 }
    invariant if start == 0 { measured.is_empty() }
    invariant every one in measured { one.added >= 0 }
    invariant every time: Milliseconds {
      if limits(time, route.steps[start].hop, route) {
        measured.sum(one => one.added.units) <= time.units
      }
    }

    invariant every seen in route.sightings {
      if seen.reply.time is some(time) { total_up_to(seen.hop, measured, route) <= time.units }
    }

    from = route.steps[start]
    to = route.steps[end]
    if to.places[0].is_silent() { continue }
    if lasting_time(route, from.hop) is some(before)
        and lasting_time(route, to.hop) is some(after) {
      leg = Leg { from: from.places, silent_hops: to.hop - from.hop - 1, to: to.places }
      measured.push(Measurement { leg, step: end, added: after - before })
    }

    start = end
  }

  measured
}

// A busy router answers late, so a hop's time only counts as far as the later answers bear it out.
// Returns none if the hop has no time, or if neither a later hop nor the destination has one.
fn lasting_time(route: Route, hop: Int) -> Milliseconds? {
  claim (result is not none) == (hop == 0 or is_confirmed(hop, route))
  claim if hop == 0 { result == 0 }
  claim if hop != 0 and result is some(least) {
    limits(least, hop, route) and every time: Milliseconds {
      if limits(time, hop, route) { least <= time }
    }
  }

  if hop == 0 { return 0 }
  own = try quickest_answer(route, other => other == hop)
  later = quickest_answer(route, other => other > hop)
  min(own, try [later, route.time()].filter_map(time => time).min())
}

fn quickest_answer(route: Route, is_wanted: fn(Int) -> Bool) -> Milliseconds? {
  route.sightings.filter_map(seen => if is_wanted(seen.hop) { seen.reply.time } else { none }).min()
}
