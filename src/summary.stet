// The findings, in sentences.
import printf
import ./delays { Delay, Range }
import ./gaps { Place }
import ./parallels { Parallel }
import ./routes
import ./survey { Survey }
import ./suspects { Health, Stretch }
import ./traces { Milliseconds }
import ./wording { Medium, figure }

pub const stretches_title = "Stretches that slow locations have in common"
pub const delays_title = "Where the delay begins"

// What --text prints.
pub fn report(known: Survey) -> Text {
  found = known.suspects.stretches
  numbered = List.filled_by(found.size, at => "{at + 1}. {stretch(known, found[at], :text)}")
  var lines: List<Text> = [heading(known, :text), tally(known), "", stretches_title]
  lines.append(or_none(numbered))
  if delay_lines(known, :text) is some(listed) {
    lines.append(["", delays_title])
    lines.extend(listed)
  }

  // Names come from files, and mustn't break a line or control the terminal.
  lines.map(line => "{printf.replace_control_chars(line)}\n").join("")
}

fn or_none(take lines: List<Text>) -> List<Text> {
  if lines.is_empty() { ["None."] } else { lines }
}

pub fn heading(known: Survey, medium: Medium) -> Text {
  count = Set.of(known.routes.map(route => route.location)).size
  origins = "Routes from {count.with_noun("location", "locations")}"
  match routes.destinations(known.routes).keys() {
    [] => "{origins}, none of which arrived"
    [only] => "{origins} to {medium.place(only)}"
    several => "{origins} to {several.size} destinations"
  }
}

// Such as "9 traces: 4 slow, 5 healthy."
pub fn tally(known: Survey) -> Text {
  counts = Health.all
    .filter(health => known.healths.has(health))
    .map(health => "{known.healths.count(other => other == health)} {health.name}")
  caution = if not known.healths.has(:slow) {
    " With no slow trace, nothing is highlighted."
  } else if not known.healths.has(:healthy) {
    " With no healthy trace to compare, all that the slow ones use is highlighted."
  } else {
    ""
  }

  "{known.routes.size.with_noun("trace", "traces")}: {counts.join(", ")}.{caution}"
}

pub fn stretch(known: Survey, found: Stretch, medium: Medium) -> Text {
  links = found.links.map(link => known.network.links[link])
  sources = Set.of(links.map(link => link.from))
  targets = Set.of(links.map(link => link.to))

  // An arrow always means a direct link, so a stretch that forks is only named by its ends.
  course = if sources.size == links.size and targets.size == links.size {
    ([links[0].from] + links.map(link => link.to))
      .map(node => name(known, node, medium))
      .join(" → ")
  } else {
    starts = names(known, sources.difference(targets), medium)
    "Paths from {starts} to {names(known, targets.difference(sources), medium)}"
  }

  "{course}, used by {found.locations.size} of {slow_location_count(known)} slow locations: {medium.list(found.locations)}"
}

// The list of delays, in order, or none if it wasn't asked for.
pub fn delay_lines(known: Survey, medium: Medium) -> List<Text>? {
  ranked =
    (try known.delays).map(found => (rank(known, found), delay(known, found, medium))).sorted()
  or_none(ranked.map(((_, line)) => line))
}

// Ties go by the sentence as the text has it, even in the picture. Its isolates would put a
// right-to-left name elsewhere, and then the two lists would differ.
fn rank(known: Survey, found: Delay) -> (Int, Milliseconds, Text) {
  (-found.locations.size, -found.added.most, delay(known, found, :text))
}

fn delay(known: Survey, found: Delay, medium: Medium) -> Text {
  leg = found.leg
  silence = if leg.silent_hops > 0 { "{wording.silent_hops(leg.silent_hops)} → " } else { "" }
  course = "{leg_end(known, leg.from, medium)} → {silence}{leg_end(known, leg.to, medium)}"
  usual = if found.healthy is some(times) { " (healthy: {range(times)})" } else { "" }
  "{course} adds {range(found.added)} for {medium.list(found.locations)}{usual}"
}

fn leg_end(known: Survey, places: [Place], medium: Medium) -> Text {
  places
    .sorted_by(place => Medium.text.place_with_owner(place, known.directory))
    .map(place => medium.place_with_owner(place, known.directory))
    .join(" or ")
}

fn range(times: Range) -> Text {
  least = figure(times.least)
  if times.least == times.most { "{least} ms" } else { "{least} to {figure(times.most)} ms" }
}

// Only the picture lists these.
pub fn parallel(known: Survey, found: Parallel) -> Text {
  split = name(known, found.split, :picture)
  "{found.ways} paths split at {split} and rejoin at {name(known, found.rejoin, :picture)}"
}

fn slow_location_count(known: Survey) -> Int {
  var locations = Set<Text>()
  for at, route in known.routes {
    if known.healths[at] == :slow { _ = locations.add(route.location) }
  }

  locations.size
}

fn names(known: Survey, nodes: Set<Int>, medium: Medium) -> Text {
  nodes.map(node => name(known, node, medium)).join(" or ")
}

fn name(known: Survey, node: Int, medium: Medium) -> Text {
  medium.place(known.network.places[node])
}
