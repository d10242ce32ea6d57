// Threads each route through the layout as a line of its own, so that it can be followed.
import ./layout { Box, Layout, Level, strand_pitch, text_inset }
import ./network { Link, Network }

// `possible` is a link between two hops that each had several routers. It may not exist.
pub type Style = direct | possible | silent

pub data Stroke { style: Style, course: List<Level> }

pub data Dot { x: Int, y: Int }

// There's a dot where the route starts, and where it ends unless that's in silence.
pub data Strand { strokes: List<Stroke> = [], dots: List<Dot> = [] }

fn link_style(merged: Network, link: Link, route: Int) -> Style {
  claim (result == :silent)
    == (merged.places[link.from] is not :known(_) or merged.places[link.to] is not :known(_))

  if merged.places[link.from].is_silent() or merged.places[link.to].is_silent() { return :silent }
  has_rivals = [link.from, link.to].all(
    node => merged.paths[route].any(nodes => nodes.size > 1 and nodes.has(node))
  )
  if has_rivals { :possible } else { :direct }
}

// The heights at which each route meets one side of a card.
type Ports = Map<Int, List<Int>>

// Returns a strand for each route.
pub fn thread(merged: Network, drawn: Layout) -> List<Strand> {
  var strands = List.filled(merged.paths.size, Strand {})
  var entries = List<Ports>.filled(merged.places.size, Map())
  for node in merged.order {
    var exits: Ports = Map()
    for number in merged.outgoing[node] {
      link = merged.links[number]

      // Strands leave in the order they came in, so they only cross to reach different links.
      for rank, route in link.routes.sorted_by(
        route => entries[node].get(route)?.min() else route
      ) {
        offset = (2 * rank + 1 - link.routes.size) * strand_pitch
        course =
          drawn.courses[number].map(level => Level { ..level, y: level.y + offset.floor_div(2) })
        exits.get_or_insert(route, []).push(course[0].y)
        entries[link.to].get_or_insert(route, []).push(course[course.size - 1].y)
        strands[route].strokes.push(Stroke { style: link_style(merged, link, route), course })
      }
    }

    style: Style = if merged.places[node].is_silent() { :silent } else { :direct }
    for route in merged.routes_through(node) {
      strands[route].cross_card(
        drawn.cards[node],
        style,
        entries[node].get(route) else [],
        exits.get(route) else [],
      )
    }
  }

  strands
}

// Joins each of a route's ways into a card to each of its ways out.
fn Strand.cross_card(edit self, card: Box, style: Style, entries: [Int], exits: [Int]) {
  var starts = entries.map(y => Dot { x: card.left, y })
  var ends = exits.map(y => Dot { x: card.right, y })
  if entries.is_empty() {
    starts.push(Dot { x: card.left + text_inset, y: exits.sum() / exits.size })
    @dots.extend(starts)
  } else if exits.is_empty() {
    ends.push(Dot { x: card.right - text_inset, y: entries.sum() / entries.size })
    if style != :silent { @dots.extend(ends) }
  }

  for start in starts {
    for end in ends {
      @strokes.push(Stroke {
        style,
        course: [start, end].map(dot => Level { left: dot.x, right: dot.x, y: dot.y }),
      })
    }
  }
}
