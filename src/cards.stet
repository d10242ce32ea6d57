// The words on each node's card.
import unicode
import ./answers { Sighting }
import ./direction
import ./gaps { Place }
import ./routers { Point }
import ./routes
import ./survey { Survey }
import ./traces { Milliseconds }

pub type Kind = slow_location | healthy_location | unmeasured_location | router | destination | gap

pub data Card { kind: Kind, title: Text, detail: Text, tooltip: Text }

// A longer host name is shortened on the card. The tooltip has all of it.
const max_host_length = 18

// A gap shows a ring for each silent hop if they fit. Its title always has the number.
const max_rings = 8

pub fn describe(known: Survey) -> List<Card> {
  destinations = routes.destinations(known.routes)
  names = List.filled_by(known.routes.size, route => known.route_name(route))
  var copies = Map<Place, Int>(), cards = List<Card>()
  for place in known.network.places { copies.increment(place) }

  for node, place in known.network.places {
    var card = match place {
      :known(:location(name)) => location_card(known, node, name, names)
      :known(point) => router_card(known, node, point, names)
      :gap(gap) => gap_card(place, rings(gap.length))
      :lost(_, _) => gap_card(place, "no known end")
    }

    if destinations.has(place) { card.kind = :destination }
    if copies.get(place) is some(count) and count > 1 { card.detail = "drawn {count} times" }
    cards.push(card)
  }

  cards
}

pub fn title(place: Place) -> Text {
  match place {
    :known(:location(name) | :router(name)) => name
    :known(:address(address) | :private(_, address)) => "{address}"
    :gap(gap) => gap_title(gap.length)
    :lost(_, length) => gap_title(length)
  }
}

pub fn gap_title(length: Int) -> Text { length.with_noun("silent hop", "silent hops") }

// Such as "slow, 120.5 ms".
pub fn outcome(known: Survey, route: Int) -> Text {
  time = if known.routes[route].arrival is some(arrival) {
    time_text(arrival.time)
  } else {
    "didn't arrive"
  }

  "{known.healths[route].name}, {time}"
}

fn time_text(time: Milliseconds?) -> Text {
  if time is some(exact) { "{figure(exact)} ms" } else { "not timed" }
}

pub fn figure(time: Milliseconds) -> Text { time.text().without_trailing_zeros() }

fn location_card(known: Survey, node: Int, name: Str, names: [Text]) -> Card {
  own = known.network.routes_through(node)
  slow_count = own.count(route => known.healths[route] == :slow)
  is_measured = own.any(route => known.healths[route] != :unmeasured)
  Card {
    kind: if slow_count > 0 {
      :slow_location
    } else if is_measured {
      :healthy_location
    } else {
      :unmeasured_location
    },
    title: name,
    detail: if own is [only] {
      outcome(known, only)
    } else {
      "{own.size} traces, {slow_count} slow"
    },
    tooltip: own.map(route => "{names[route]}: {outcome(known, route)}").join("\n"),
  }
}

fn router_card(known: Survey, node: Int, point: Point, names: [Text]) -> Card {
  router: List<Point> = [point]
  var seen = List<Sighting>(), lines = List<Text>()
  for route in known.network.routes_through(node) {
    step = known.network.paths[route].find_where(nodes => nodes.has(node))
      else panic("the route passes this node")
    hop = known.routes[route].steps[step].hop
    sightings = known.routes[route].sightings
    for sighting in sightings {
      if sighting.hop != hop or sighting.point != point { continue }
      reply = sighting.reply
      host = if reply.host is some(name) { " ({direction.isolate(name)})" } else { "" }
      own_time = if sighting.is_time_in_doubt(router, sightings) { none } else { reply.time }
      lines.push("{names[route]}, hop {hop}: {reply.address}{host}, {time_text(own_time)}")
      seen.push(sighting)
    }
  }

  Card {
    kind: :router,
    title: title(:known(point)),
    detail: router_detail(point, seen),
    tooltip: lines.join("\n"),
  }
}

fn router_detail(point: Point, seen: [Sighting]) -> Text {
  if point is :router(_) {
    addresses = Set.of(seen.map(sighting => sighting.reply.address)).keys()
    return if addresses is [only] { "{only}" } else { "{addresses.size} addresses" }
  }

  some(host) = seen.filter_map(sighting => sighting.reply.host).first() else {
    return if point is :private(_, _) { "private" } else { "" }
  }

  if unicode.grapheme_count(host) <= max_host_length { return host }
  "{unicode.first_graphemes(host, max_host_length - 1)}…"
}

fn gap_card(place: Place, detail: Str) -> Card {
  Card { kind: :gap, title: title(place), detail, tooltip: "No router answered here." }
}

fn rings(count: Int) -> Text {
  if count <= max_rings { "○ ".repeat(count).trim_end() } else { "○ ".repeat(max_rings - 1) + "…" }
}
