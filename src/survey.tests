import random
import ./gaps { Place }
import ./incidents { Incident, Site }
import ./journeys { Stop }
import ./routes { Route }
import ./summary
import ./wording { Medium }

test "routes have the model's steps and health, and equal places are its equal stops" (seed: u32) {
  incident = if each(false, true) { incidents.mostly_private(seed) } else { Incident(seed) }
  known = incident.survey()
  expected = journeys.of(incident)
  expect known.healths.map(health => "{health.name}") == expected.map(journey => journey.health)

  var stops = Map<Place, Stop>(), places = Map<Stop, Place>()
  for number, route in known.routes {
    expect route.steps.size == expected[number].steps.size
    for at, step in route.steps {
      expect step.places.size == expected[number].steps[at].size
      for stop in expected[number].steps[at] {
        place = step.places.first_where(place => Medium.text.place(place) == stop.title)
          else panic("{stop.title} is missing")
        expect stops.get_or_insert(place, stop) == stop
        expect places.get_or_insert(stop, place) == place
      }
    }
  }
}

fn has_shared_private_hop(known: Survey) -> Bool {
  known.network.links.any(
    link => known.network.places[link.to] is :known(:private(_, _))
      and Set.of(link.routes.map(route => known.routes[route].location)).size > 1
  )
}

// The tests that take a seed would still pass if the incidents became dull.
test "each kind of case is in at least a tenth of the generated incidents" {
  all = List.filled_by(100, seed => Incident(u32(seed)).survey())
  expect all.count(known => known.healths.has(:unmeasured)) >= 10
  expect all.count(known => wording.route_names(known)[0].contains("#")) >= 10
  expect all.count(known => known.network.places.has(:known(:router("core")))) >= 10
  expect all.count(known => known.network.places.any(place => place is :known(:private(_, _))))
    >= 10
  expect all.count(has_shared_private_hop) >= 10
  expect all.count(known => known.network.places.any(place => place is :known(:address(:v6(_, _)))))
    >= 10
  expect all.count(known => known.network.places.any(place => place is :lost(_, _))) >= 10
  expect all.count(known => Set.of(known.network.places).size < known.network.places.size) >= 10
  expect all.count(
    known => known.network.links.any(
      link => link.routes.size > 1 and known.network.places[link.to] is :gap(_)
    )
  ) >= 10
  expect all.count(known => known.suspects.stretches.size > 1) >= 10
  expect all.count(known => known.parallels.any(parallel => parallel.ways > 2)) >= 10
}

test "a location that's named healthy is never slow, and the others are judged as without it" {
  var spared = 0, cut_off = 0
  for seed in 0..200 {
    incident = Incident(u32(seed))
    sites = incident.sites.map(site => Site { ..site, is_named_healthy: false })
    (known, plain) = (incident.survey(), Incident { ..incident, sites }.survey())
    for at, route in known.routes {
      if not incident.healthy_names().has(route.location) {
        expect known.healths[at] == plain.healths[at]
        continue
      }

      expect known.healths[at] != :slow
      if plain.healths[at] == :slow { spared += 1 }
      if known.healths[at] == :unmeasured { cut_off += 1 }
    }
  }

  // The incidents have to keep trying both cases.
  expect spared >= 20 and cut_off >= 20
}

test "the order of the routers in an mtr row changes no health, time, stretch or delay" {
  var mixed_rows = 0
  for seed in 0..200 {
    incident = incidents.timed(u32(seed))
    var shuffled = copy incident, rng = random.new(seed)
    for edit site in shuffled.sites {
      for edit run in site.runs {
        if run.tool is not :mtr { continue }
        for edit hosts in run.hops { rng.shuffle(edit hosts) }
      }
    }

    (known, other) = (incident.survey(), shuffled.survey())
    expect known.routes.map(route => route.time()) == other.routes.map(route => route.time())
    expect known.healths == other.healths and summary.report(known) == summary.report(other)
    mixed_rows += known.routes.count(has_mixed_row)
  }

  // The incidents have to keep trying rows that a destination shares with another router.
  expect mixed_rows >= 10
}

fn has_mixed_row(route: Route) -> Bool {
  ends = (route.arrival else return false).points
  route.sightings.any(
    seen => seen.reply.is_row_time
      and ends.has(seen.point)
      and route.sightings.any(other => other.hop == seen.hop and not ends.has(other.point))
  )
}
