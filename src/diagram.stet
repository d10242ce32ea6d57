// Draws the network itself as SVG: its bands, highlights, cards and traces.
import markup
import ./cards { Card }
import ./layout { Box, Layout, Level, strand_pitch, text_inset }
import ./strands { Strand, Style }
import ./survey { Survey }
import ./suspects { Health }
import ./wording

// None of these is yellow, which is kept for highlights.
const band_colors = [
  "#e3edfb", "#e2f3e6", "#efe7f8", "#fbe8ee", "#dff2f4", "#eeebe4", "#e6e8f0", "#edf3dc",
]

const slow_colors = ["#d62f1f", "#8f1d5a", "#e8650d", "#e0348b", "#8a3b0a", "#f2726b"]
const healthy_colors = ["#2166ac", "#159a78", "#5b4fc4", "#2aa7d6", "#3f7d20", "#12395f"]
const unmeasured_colors = ["#7a8494", "#4a5260", "#a5adba"]

// The colors are taken in turn, so that `rank` tells apart traces of the same health.
pub fn trace_color(health: Health, rank: Int) -> Text {
  colors: [Str] = match health {
    :slow => slow_colors
    :healthy => healthy_colors
    :unmeasured => unmeasured_colors
  }

  colors[rank % colors.size]
}

pub fn draw(known: Survey, faces: [Card], drawn: Layout) -> Html {
  bands = draw_bands(drawn)
  highlights = draw_highlights(known, drawn)
  boxes = List.filled_by(faces.size, node => draw_card(faces[node], drawn.cards[node]))
  traces = draw_traces(known, strands.thread(known.network, drawn))
  "{bands}{highlights}{boxes}<g class=\"traces\">\n{traces}</g>\n"
}

fn draw_bands(drawn: Layout) -> List<Html> {
  var owners = List<Text>(), parts = List<Html>()
  for band in drawn.bands {
    owners.push_unique(band.owner)
    color =
      band_colors[(owners.find(band.owner) else panic("it was just added")) % band_colors.size]
    caption = band.caption
    parts.push("""
      <g class="band" fill="{color}">{rectangle(band.box, 10)}<text class="owner" x="{caption.x}" y="{caption.y}">{caption.text}</text></g>

      """)
  }

  parts
}

fn draw_highlights(known: Survey, drawn: Layout) -> List<Html> {
  var parts = List<Html>()
  for number, link in known.network.links {
    if not known.suspects.is_suspect[number] { continue }
    class = if known.suspects.is_shared[number] { "suspect shared" } else { "suspect" }
    outline = ribbon(drawn.courses[number], link.routes.size * strand_pitch / 2)
    parts.push("<path class=\"{class}\" d=\"{outline}\"/>\n")
  }

  parts
}

fn draw_card(card: Card, box: Box) -> Html {
  x = box.left + text_inset
  title: Html = "<text class=\"title\" x=\"{x}\" y=\"{box.top + 15}\">{card.title.text}</text>"
  detail: Html = "<text class=\"detail\" x=\"{x}\" y=\"{box.top + 28}\">{card.detail.text}</text>"
  "<g class=\"card {card.kind.name}\"><title>{card.tooltip}</title>{rectangle(box, 6)}{title}{detail}</g>\n"
}

fn draw_traces(known: Survey, all: [Strand]) -> List<Html> {
  names = wording.route_names(known)
  var parts = List<Html>()
  for route, strand in all {
    health = known.healths[route]
    color = trace_color(health, known.healths[..route].count(other => other == health))
    var shapes = List<Html>()
    for style in Style.all {
      lines = strand.strokes
        .filter(stroke => stroke.style == style)
        .map(stroke => "M{line(stroke.course)}")
      if not lines.is_empty() {
        shapes.push("<path class=\"{style.name}\" d=\"{lines.join(" ")}\"/>")
      }
    }

    for dot in strand.dots {
      shapes.push("<circle cx=\"{dot.x}\" cy=\"{dot.y}\" r=\"2\"/>")
    }

    tooltip = "{names[route]}: {wording.outcome(known, route)}"
    parts.push(
      "<g class=\"trace\" stroke=\"{color}\" fill=\"{color}\"><title>{tooltip}</title>{shapes}</g>\n"
    )
  }

  parts
}

pub fn rectangle(box: Box, radius: Int) -> Html {
  """
    <rect x="{box.left}" y="{box.top}" width="{box.right - box.left}" height="{box.bottom - box.top}" rx="{radius}"/>
    """
}

// Path data for a course, beginning with the point to move to.
fn line(course: [Level]) -> Text {
  var data = "{course[0].left},{course[0].y}"
  for at in 1..course.size {
    from = course[at - 1]
    to = course[at]
    if from.y != to.y {
      middle = (from.right + to.left) / 2
      if from.right != from.left { data.add(" L{from.right},{from.y}") }
      data.add(" C{middle},{from.y} {middle},{to.y} {to.left},{to.y}")
    }

    if at == course.size - 1 and (from.y == to.y or to.left != to.right) {
      data.add(" L{to.right},{to.y}")
    }
  }

  data
}

// A point on the curve that `line` draws from one level to the next.
pub fn along_curve(from: Level, to: Level, percent: Int) -> (Int, Int) {
  (done, rest) = (percent, 100 - percent)
  across = done.pow(3) + 150 * done * rest
  down = done.pow(3) + 3 * done * done * rest
  (
    from.right + ((to.left - from.right) * across).floor_div(1_000_000),
    from.y + ((to.y - from.y) * down).floor_div(1_000_000),
  )
}

// Path data for the area within `half` above and below a course.
fn ribbon(course: [Level], half: Int) -> Text {
  upper = course.map(level => Level { ..level, y: level.y - half })
  lower = course.reversed()
    .map(level => Level { left: level.right, right: level.left, y: level.y + half })
  "M{line(upper)} L{line(lower)} Z"
}
