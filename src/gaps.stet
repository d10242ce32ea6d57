// Turns hops into steps, with each stretch of silent ones as a measured gap.
import ./routers { Point }

// Silent hops, with the points that answered just before and just after them.
pub data Gap { before: List<Point>, length: Int, after: List<Point> }

pub type Place =
  | known(Point)
  | gap(Gap)
  // Silence at the end of a route. Its far end is unknown, so it belongs to that route alone.
  | lost(route: Int, length: Int)

// One hop that answered, or a whole stretch of silent ones. The location is hop 0.
pub data Step { hop: Size, length: Size, places: List<Place> } where not places.is_empty()

pub fn Place.is_silent(self) -> Bool { self is not :known(_) }

// Whether the steps go straight from one place to the other.
pub spec fn crosses(steps: [Step], from: Place, to: Place) -> Bool {
  any at in 1..steps.size { steps[at - 1].places.has(from) and steps[at].places.has(to) }
}

// Whether a step says just what the hops that it covers recorded.
spec fn is_faithful(step: Step, route: Int, hops: [List<Point>]) -> Bool {
  end = step.hop + step.length
  if step.length == 0 or end > hops.size { return false }
  if not hops[step.hop].is_empty() {
    return step.length == 1 and step.places == hops[step.hop].map(point => Place.known(point))
  }

  step.hop > 0
    and not hops[step.hop - 1].is_empty()
    and (every hop in step.hop..end { hops[hop].is_empty() })
    and step.places.size == 1
    and match step.places[0] {
      :known(_) => false
      :gap(gap) => end < hops.size
        and not hops[end].is_empty()
        and gap.length == step.length
        and gap.before == hops[step.hop - 1]
        and gap.after == hops[end]
      :lost(owner, length) => end == hops.size and owner == route and length == step.length
    }
}

// Whether the steps cover every hop once, in order, and say just what was recorded.
pub spec fn covers(steps: [Step], route: Int, hops: [List<Point>]) -> Bool {
  not steps.is_empty()
    and steps[0].hop == 0
    and (every at in 1..steps.size { steps[at].hop == steps[at - 1].hop + steps[at - 1].length })
    and steps[steps.size - 1].hop + steps[steps.size - 1].length == hops.size
    and every step in steps { is_faithful(step, route, hops) }
}

// Whether the step is a hop at which a router answered, or the location.
pub spec fn is_answered(step: Step) -> Bool {
  step.length == 1 and every place in step.places { place is :known(_) }
}

// What `covers` says of the steps alone: they're in order, and a gap lies between two answers.
pub spec fn is_well_formed(steps: [Step]) -> Bool {
  not steps.is_empty()
    and steps[0].hop == 0
    and is_answered(steps[0])
    and every at in 1..steps.size {
      steps[at].hop == steps[at - 1].hop + steps[at - 1].length
        and steps[at].length > 0
        and (is_answered(steps[at])
          or (is_answered(steps[at - 1])
            and steps[at].places.size == 1
            and match steps[at].places[0] {
              :known(_) => false
              :gap(gap) => gap.length == steps[at].length
              :lost(_, _) => at == steps.size - 1
            }))
    }
}

// Makes a step of each hop that answered, and one of each stretch of silent hops.
pub fn measure_gaps(route: Int, hops: [List<Point>]) -> List<Step> {
  require not hops.is_empty() and not hops[0].is_empty()

  // The steps cover every hop once, in order.
  claim not result.is_empty() and result[0].hop == 0
  claim every at in 1..result.size { result[at].hop == result[at - 1].hop + result[at - 1].length }
  claim result[result.size - 1].hop + result[result.size - 1].length == hops.size
  claim every step in result { is_faithful(step, route, hops) }

  var steps = List<Step>(), hop: Size = 0
  while hop < hops.size {
    step = step_at(route, hops, hop)
    hop += step.length
    steps.push(step)
  }

  steps
}

fn step_at(route: Int, hops: [List<Point>], hop: Size) -> Step {
  if not hops[hop].is_empty() {
    return Step { hop, length: 1, places: hops[hop].map(point => Place.known(point)) }
  }

  some(length) = hops[hop..].find_where(points => not points.is_empty())
    else return Step { hop, length: hops.size - hop, places: [:lost(route, hops.size - hop)] }

  Step {
    hop,
    length,
    places: [:gap(Gap { before: hops[hop - 1], length, after: hops[hop + length] })],
  }
}
