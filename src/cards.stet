// The words on each node's card.
import unicode
import ./answers { Sighting }
import ./gaps { Place }
import ./routers { Point }
import ./routes
import ./survey { Survey }
import ./wording { Label, Medium, outcome, place_label }

pub type Kind = slow_location | healthy_location | unmeasured_location | router | destination | gap

// All of its words are ready to draw.
pub data Card { kind: Kind, title: Label, detail: Label, tooltip: Text }

// A longer host name is shortened on the card. The tooltip has all of it.
const max_host_length = 18

// A gap shows a ring for each silent hop if they fit. Its title always has the number.
const max_rings = 8

pub fn describe(known: Survey) -> List<Card> {
  destinations = routes.destinations(known.routes)
  names = wording.route_names(known)
  var copies = Map<Place, Int>(), cards = List<Card>()
  for place in known.network.places { copies.increment(place) }

  for node, place in known.network.places {
    var card = match place {
      :known(:location(name)) => location_card(known, node, name, names)
      :known(point) => router_card(known, node, point, names)
      :gap(gap) => gap_card(place, rings(gap.length))
      :lost(_, _) => gap_card(place, "no known end")
    }

    if destinations.has(place) { card.kind = :destination }
    if copies.get(place) is some(count) and count > 1 { card.detail = Label("drawn {count} times") }
    cards.push(card)
  }

  cards
}

fn location_card(known: Survey, node: Int, name: Str, names: [Text]) -> Card {
  own = known.network.routes_through(node)
  slow_count = own.count(route => known.healths[route] == :slow)
  is_measured = own.any(route => known.healths[route] != :unmeasured)
  detail = if own is [only] { outcome(known, only) } else { "{own.size} traces, {slow_count} slow" }
  Card {
    kind: if slow_count > 0 {
      :slow_location
    } else if is_measured {
      :healthy_location
    } else {
      :unmeasured_location
    },
    title: Label(name),
    detail: Label(detail),
    tooltip: own.map(route => "{names[route]}: {outcome(known, route)}").join("\n"),
  }
}

fn router_card(known: Survey, node: Int, point: Point, names: [Text]) -> Card {
  router: List<Point> = [point]
  var seen = List<Sighting>(), lines = List<Text>()
  for route in known.network.routes_through(node) {
    step = known.network.paths[route].find_where(nodes => nodes.has(node))
      else panic("the route passes this node")
    hop = known.routes[route].steps[step].hop
    sightings = known.routes[route].sightings
    for sighting in sightings {
      if sighting.hop != hop or sighting.point != point { continue }
      reply = sighting.reply
      host = if reply.host is some(name) { " ({Medium.picture.write(name)})" } else { "" }
      own_time = if sighting.is_time_in_doubt(router, sightings) { none } else { reply.time }
      lines.push("{names[route]}, hop {hop}: {reply.address}{host}, {wording.duration(own_time)}")
      seen.push(sighting)
    }
  }

  Card {
    kind: :router,
    title: place_label(:known(point)),
    detail: Label(router_detail(point, seen)),
    tooltip: lines.join("\n"),
  }
}

fn router_detail(point: Point, seen: [Sighting]) -> Text {
  if point is :router(_) {
    addresses = Set.of(seen.map(sighting => sighting.reply.address)).keys()
    return if addresses is [only] { "{only}" } else { "{addresses.size} addresses" }
  }

  some(host) = seen.filter_map(sighting => sighting.reply.host).first() else {
    return if point is :private(_, _) { "private" } else { "" }
  }

  if unicode.grapheme_count(host) <= max_host_length { return host }
  "{unicode.first_graphemes(host, max_host_length - 1)}…"
}

fn gap_card(place: Place, detail: Str) -> Card {
  Card {
    kind: :gap,
    title: place_label(place),
    detail: Label(detail),
    tooltip: "No router answered here.",
  }
}

fn rings(count: Int) -> Text {
  if count <= max_rings { "○ ".repeat(count).trim_end() } else { "○ ".repeat(max_rings - 1) + "…" }
}
