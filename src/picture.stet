// Puts the whole SVG file together: a heading and a key, the diagram, and the findings below it.
import markup
import ./cards
import ./diagram
import ./direction
import ./layout { DelayTag, Layout, tag_inset, text_width }
import ./summary
import ./survey { Survey }

const style: Html = embed "style.html"

// This is a sheet of its own so that a picture without --delays has nothing of them in it.
const delay_style: Html = embed "delay_style.html"

const margin = 28
const min_width = 860
const line_height = 20
const min_list_rows = 5
const badge_radius = 10

// Each sample in the key is this wide, and is centered on a height just above its words' baseline.
const sample_width = 32
const sample_y = -4

// How far along a curve a badge may be, best first. Nearer the ends, it could touch a card.
const badge_percents = [50, 45, 55, 40, 60, 35, 65, 30, 70, 25, 75, 20, 80]

// A page that's filled from the top down. `y` is how much of it has been used.
type Page { width: Int, y: Int = 0, parts: List<Html> = [] }

pub fn svg(known: Survey) -> Text {
  faces = cards.describe(known)
  drawn = layout.arrange(known, faces)
  heading = summary.heading(known, :picture)
  var page = Page { width: max(max(drawn.width, min_width), text_width(heading, 20)), y: 16 }
  page.parts.push("<text class=\"heading\" y=\"{page.y}\">{heading}</text>\n")
  page.y += 4
  page.add_paragraph(summary.tally(known))
  page.add_key(known)

  page.y += margin
  page.parts.push("""
    <g transform="translate(0 {page.y})">
    {diagram.draw(known, faces, drawn)}{stretch_badges(known, drawn)}{parallel_tags(known, drawn)}{drawn.delay_tags.map(draw_delay_tag)}</g>

    """)
  page.y += drawn.height
  page.add_findings(known)

  width = page.width + 2 * margin
  height = page.y + 2 * margin
  styles: List<Html> = if known.delays is none { [style] } else { [style, delay_style] }
  file: Html = """
    <svg xmlns="http://www.w3.org/2000/svg" width="{width}" height="{height}" viewBox="0 0 {width} {height}">
    {styles}<rect width="{width}" height="{height}" fill="#fff"/>
    <g transform="translate({margin} {margin})">
    {page.parts}</g>
    </svg>

    """
  file.xml()
}

// Lines after the first are indented by `hanging` more.
fn Page.add_paragraph(edit self, text: Str, indent: Int = 0, hanging: Int = 0) {
  room = F64(@width - indent - hanging)
  for at, line in direction.wrap(text, room, part => F64(text_width(part, 12))) {
    x = if at == 0 { indent } else { indent + hanging }
    @y += line_height
    @parts.push("<text x=\"{x}\" y=\"{@y}\">{line}</text>\n")
  }
}

// Short items, in as many columns as fit.
fn Page.add_list(edit self, items: [Text]) {
  column_width = (items.map(item => text_width(item, 12)).max() else return) + 2 * margin
  @width = max(@width, column_width)
  row_count = max(items.size.ceil_div(@width / column_width), min(items.size, min_list_rows))
  for at, item in items {
    x = at / row_count * column_width
    @parts.push("<text x=\"{x}\" y=\"{@y + (at % row_count + 1) * line_height}\">{item}</text>\n")
  }

  @y += row_count * line_height
}

fn Page.add_subheading(edit self, text: Str) {
  @y += 2 * line_height
  @parts.push("<text class=\"title\" y=\"{@y}\">{text}</text>\n")
}

fn Page.add_key(edit self, known: Survey) {
  slow = diagram.trace_color(:slow, 0)
  healthy = diagram.trace_color(:healthy, 0)
  gray = diagram.trace_color(:unmeasured, 1)
  var entries: List<(Html, Str)> = [
    (sample_line("direct", slow), "slow trace"),
    (sample_line("direct", healthy), "healthy trace"),
    (sample_line("silent", gray), "silent hops"),
    (sample_line("possible", gray), "possible link"),
    (sample_highlight("suspect"), "used by one slow location and no healthy trace"),
    (sample_highlight("suspect shared"), "used by several, and no healthy trace"),
  ]
  if known.delays is not none {
    entries.push((sample_delay_tag(), "delay added here: the least that's listed below"))
  }

  var x = 0
  @y += line_height + 4
  for (sample, meaning) in entries {
    width = 40 + text_width(meaning, 12)
    if x + width > @width {
      x = 0
      @y += line_height
    }

    @parts.push(
      "<g transform=\"translate({x} {@y})\">{sample}<text x=\"40\">{meaning}</text></g>\n"
    )
    x += width + 24
  }
}

fn sample_line(class: Str, color: Str) -> Html {
  "<g class=\"sample\" stroke=\"{color}\"><path class=\"{class}\" d=\"M0,{sample_y} H{sample_width}\"/></g>"
}

fn sample_highlight(class: Str) -> Html {
  "<line class=\"{class}\" y1=\"{sample_y}\" x2=\"{sample_width}\" y2=\"{sample_y}\"/>"
}

fn sample_delay_tag() -> Html {
  text = "+ms"
  left = (sample_width - layout.tag_width(text)) / 2
  draw_delay_tag(layout.delay_tag(text, left, sample_y))
}

fn Page.add_findings(edit self, known: Survey) {
  if known.healths.has(:slow) {
    @add_subheading(summary.stretches_title)
    if known.suspects.stretches.is_empty() {
      @add_paragraph("None. No two slow locations share a link that every healthy trace avoids.")
    }
  }

  for at, stretch in known.suspects.stretches {
    @y += 2
    @parts.push(badge(at + 1, 10, @y + line_height - 4))
    @add_paragraph(summary.stretch(known, stretch, :picture), indent: 28)
  }

  if summary.delay_lines(known, :picture) is some(lines) {
    @add_subheading(summary.delays_title)
    for line in lines { @add_paragraph(line, hanging: 28) }
  }

  if not known.parallels.is_empty() { @add_subheading("Parallel paths") }
  @add_list(known.parallels.map(parallel => summary.parallel(known, parallel)))
}

fn badge(number: Int, x: Int, y: Int) -> Html {
  "<g class=\"badge\"><circle cx=\"{x}\" cy=\"{y}\" r=\"{badge_radius}\"/><text x=\"{x}\" y=\"{y + 4}\">{number}</text></g>\n"
}

// Each stretch's number sits on its first link's highlight, just above the strands. Links cross at
// their middles, so a number slides along its curve until it's as clear of the others as it can be.
fn stretch_badges(known: Survey, drawn: Layout) -> List<Html> {
  var spots = List<(Int, Int)>()
  for stretch in known.suspects.stretches {
    link = stretch.links[0]
    [from, to, ..] = drawn.courses[link] else panic("a course has two ends")
    lift = known.network.links[link].routes.size * layout.strand_pitch / 2 + 12
    choices = badge_percents.map(percent => {
      (x, y) = diagram.along_curve(from, to, percent)
      (x, y - lift)
    })

    spots.push(choices.min_by(choice => crowding(choice, spots)) else panic("there are choices"))
  }

  List.filled_by(spots.size, at => badge(at + 1, spots[at].0, spots[at].1))
}

// This is 0 if a badge at the spot would overlap no other, and grows as it covers more of one.
fn crowding(spot: (Int, Int), others: [(Int, Int)]) -> Int {
  others.sum(
    ((x, y)) => max((2 * badge_radius).pow(2) - (x - spot.0).pow(2) - (y - spot.1).pow(2), 0)
  )
}

// A label on the top edge of each card where parallel paths split or rejoin.
fn parallel_tags(known: Survey, drawn: Layout) -> List<Html> {
  splits = Set.of(known.parallels.map(parallel => parallel.split))
  rejoins = Set.of(known.parallels.map(parallel => parallel.rejoin))
  splits.union(rejoins).map(node => {
    word = if not rejoins.has(node) {
      "split"
    } else if splits.has(node) {
      "rejoin, split"
    } else {
      "rejoin"
    }

    width = text_width(word, 9) + 8
    box = drawn.cards[node]
    tag: Html = """
      <g class="tag" transform="translate({box.right - width - 4} {box.top - 8})"><rect width="{width}" height="12" rx="4"/><text x="4" y="9">{word}</text></g>

      """
    tag
  })
}

fn draw_delay_tag(tag: DelayTag) -> Html {
  box = tag.box
  """
    <g class="delay">{diagram.rectangle(box, 4)}<text x="{box.left + tag_inset}" y="{box.bottom - 2}">{tag.text}</text></g>

    """
}
