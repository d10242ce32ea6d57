// A plain model of the list of delays. It's written from README.md and NOTES.md, and has to stay
// apart from the program's own code. All times are in microseconds.
import ./incidents { Incident }
import ./journeys { Journey, Stop }

pub data Leg { from: List<Stop>, silent_hops: Int, to: List<Stop> }

pub data Finding { leg: Leg, site_count: Int, greatest: Int, line: Text, tag: Text }

data Timing { leg: Leg, added: Int, site: Text, health: Text }

// Returns the findings in the order in which they're listed.
pub fn findings(incident: Incident) -> List<Finding> {
  limit = incident.delay_limit else return []
  all = journeys.of(incident).flat_map(timings_of)
  var found = List<Finding>()
  for leg in Set.of(all.map(timing => timing.leg)) {
    own = all.filter(timing => timing.leg == leg)
    over = own.filter(timing => timing.health == "slow" and timing.added > limit * 1000)
    if over.is_empty() { continue }
    times = over.map(timing => timing.added).sorted()
    usual = own.filter(timing => timing.health == "healthy").map(timing => timing.added).sorted()
    sites = Set.of(over.map(timing => timing.site)).keys().sorted()

    var line = "{spell(leg.from)} → "
    if leg.silent_hops == 1 { line.add("1 silent hop → ") }
    if leg.silent_hops > 1 { line.add("{leg.silent_hops} silent hops → ") }
    line.add("{spell(leg.to)} adds {span(times)} ms for {sites.join(", ")}")
    if not usual.is_empty() { line.add(" (healthy: {span(usual)} ms)") }
    found.push(Finding {
      leg,
      site_count: sites.size,
      greatest: times[times.size - 1],
      line,
      tag: "+{figure(times[0])} ms",
    })
  }

  // Each sort is stable, so the last one counts the most.
  found
    .sorted_by(one => one.line[..])
    .sorted_by(one => -one.greatest)
    .sorted_by(one => -one.site_count)
}

pub fn lines(incident: Incident) -> List<Text> {
  found = findings(incident)
  if found.is_empty() { ["None."] } else { found.map(one => one.line) }
}

fn timings_of(journey: Journey) -> List<Timing> {
  var lasting = List<Int?>(), least = journey.time
  for own in reverse journey.times {
    if own is some(time) { least = min(time, least else time) }
    lasting.insert(0, if own is none { none } else { least })
  }

  last_timed = journey.times.find_last_where(time => time is not none)
  var found = List<Timing>()
  for end in 1..journey.hops.size {
    start = journey.hops[..end].find_last_where(stops => not stops.is_empty())
      else panic("the location comes first")
    (some(before), some(after)) = (lasting[start], lasting[end]) else continue
    if journey.time is none and last_timed == end { continue }
    found.push(Timing {
      leg: Leg { from: journey.hops[start], silent_hops: end - start - 1, to: journey.hops[end] },
      added: after - before,
      site: journey.site,
      health: journey.health,
    })
  }

  found
}

fn spell(stops: [Stop]) -> Text {
  stops
    .map(stop => if stop.owner is some(owner) { "{stop.title} ({owner})" } else { stop.title })
    .sorted()
    .join(" or ")
}

fn span(sorted: [Int]) -> Text {
  Set.of([sorted[0], sorted[sorted.size - 1]]).map(figure).join(" to ")
}

fn figure(time: Int) -> Text { "{F64(time) / 1000.0}" }
