// Turns a trace into a route: the places that it passed, who answered, and whether it arrived.
import ./answers { Arrival, Sighting }
import ./directory { Directory }
import ./gaps { Place, Step, covers, is_well_formed, measure_gaps }
import ./routers { points_by_hop }
import ./traces { Milliseconds, Trace }

pub data Route {
  location: Text,
  steps: List<Step>,
  sightings: List<Sighting>,
  arrival: Arrival?,  // none if the trace never arrived
}

// `number` has to be different for each route in a picture.
pub fn Route.new(number: Int, location: Str, trace: Trace, directory: Directory) -> Route {
  claim result.location == location and is_well_formed(result.steps)
  claim covers(result.steps, number, points_by_hop(location, trace, directory))
  claim answers.are_sightings_of(result.sightings, trace, directory)
  claim answers.is_where_it_arrived(result.arrival, result.sightings, trace, directory)
  claim answers.is_when_it_arrived(result.time(), trace, directory)

  // A router comes straight after a gap just if the hop before it was silent.
  claim every at in 1..result.steps.size {
    if not result.steps[at].places.any(place => place.is_silent()) and result.steps[at].hop > 1 {
      result.steps[at - 1].places.any(place => place.is_silent())
        == trace.hops[result.steps[at].hop - 2].is_empty()
    }
  }

  hops = points_by_hop(location, trace, directory)

  // This step only makes the proof about gaps quicker.
  prove every at, replies in trace.hops { hops[at + 1].is_empty() == replies.is_empty() }

  sightings = answers.sightings_of(trace, hops, directory)
  arrival = answers.arrival_of(sightings, trace, directory)
  Route { location, steps: measure_gaps(number, hops), sightings, arrival }
}

pub fn Route.has_arrived(self) -> Bool { @arrival is not none }

// The quickest round trip to the destination.
pub fn Route.time(self) -> Milliseconds? { (try @arrival).time }

// The destinations that at least one route reached.
pub fn destinations(all: [Route]) -> Set<Place> {
  Set.of(all.flat_map(route => (route.arrival?.points else []).map(point => Place.known(point))))
}
