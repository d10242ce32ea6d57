// Reads a finished SVG as a person would, from its shapes and words alone.
import ./journeys { Journey, Stop }

pub data Spot { x: Int, y: Int }
pub data Area { left: Int, top: Int, right: Int, bottom: Int }

pub fn Area.has(self, spot: Spot) -> Bool {
  @left <= spot.x <= @right and @top <= spot.y <= @bottom
}

pub fn Area.holds(self, other: Area) -> Bool {
  @left <= other.left and other.right <= @right and @top <= other.top and other.bottom <= @bottom
}

pub fn Area.overlaps(self, other: Area) -> Bool {
  @left <= other.right and other.left <= @right and @top <= other.bottom and other.top <= @bottom
}

pub data SeenBand { owner: Text, area: Area, label: Area }

// A badge or a tag.
pub data SeenMark { text: Text, area: Area }

pub data SeenCard { kind: Text, title: Text, detail: Text, area: Area, labels: List<Area> }

// From one card to another, by their positions in the file.
pub type SeenLink = (Int, Int)

// A stroke that crosses a card has that card at both of its ends.
pub data SeenStroke {
  class: Text,
  path_data: Text,
  start: Spot,
  end: Spot,
  link: SeenLink,
  pieces: List<Area>,
}

pub data SeenTrace { tooltip: Text, color: Text, strokes: List<SeenStroke> }

// All positions are measured from the diagram's top left.
pub data Reading {
  page: Area,
  heading: Text,
  tally: Text,
  bands: List<SeenBand>,
  cards: List<SeenCard>,
  traces: List<SeenTrace>,
  highlights: List<SeenLink>,
  deep_highlights: List<SeenLink>,
  badges: List<SeenMark>,
  tags: List<SeenMark>,
  delay_tags: List<SeenMark>,
  // The list of stretches below the diagram, as in "1 a → b, used by …".
  stretches: List<Text>,
  delays: List<Text>,
  parallels: List<Text>,
}

pub fn Reading.new(svg: Str) -> Reading {
  cards = elements(svg, `<g class="card `).map(card => SeenCard {
    kind: card.cut('"').0,
    title: words_of(card, "title"),
    detail: words_of(card, "detail"),
    area: rectangle(card),
    labels: [label(card, "title", 12), label(card, "detail", 10)],
  })

  // The groups that hold the diagram open on lines of their own.
  shifts = svg.lines().filter(line => line.ends_with(`)">`)).map(translation)
  (left, top) = (shifts.sum(shift => shift.0), shifts.sum(shift => shift.1))
  (diagram, findings) = svg.cut_text(`<text class="title" y=`)
  (lists, parallels) = (findings else "").cut_text("Parallel paths")
  (stretches, delays) = lists.cut_text("Where the delay begins")

  Reading {
    page: Area {
      left: -left,
      top: -top,
      right: attribute(svg, "width") - left,
      bottom: attribute(svg, "height") - top,
    },
    heading: words_of(svg, "heading"),
    tally: texts(between(svg, `<text class="heading"`, "<g "))[2..].join(" "),
    bands: elements(svg, `<g class="band"`).map(band => SeenBand {
      owner: words_of(band, "owner"),
      area: rectangle(band),
      label: label(band, "owner", 12),
    }),
    badges: elements(diagram, `<g class="badge"`).map(badge),
    tags: elements(diagram, `<g class="tag"`).map(tag),
    // The legend's sample comes before the cards.
    delay_tags: elements(diagram.cut_text(`<g class="card `).1 else "", `<g class="delay"`)
      .map(group => mark(group, rectangle(group))),
    parallels: texts(parallels else ""),
    delays: paragraphs(delays else ""),
    stretches: stretches.split_text(`<g class="badge">`)
      .list()[1..]
      .map(item => texts(item).join(" ")),
    traces: elements(svg, `<g class="trace"`).map(trace => SeenTrace {
      tooltip: between(trace, "<title>", "<"),
      color: between(trace, `stroke="#`, `"`),
      strokes: elements(trace, `<path class="`).flat_map(path => strokes_of(path, cards)),
    }),
    highlights: elements(svg, `<path class="suspect`).map(path => ribbon_ends(path, cards)),
    deep_highlights: elements(svg, `<path class="suspect shared"`)
      .map(path => ribbon_ends(path, cards)),
    cards,
  }
}

// Whether the line itself goes through the area. Its pieces only follow a curve's control points.
pub fn SeenStroke.passes(self, area: Area) -> Bool {
  course = spots(@path_data)
  words = @path_data.words().list()
  for at in 1..words.size {
    if words[at].starts_with("L") and spanned(course[at - 1], course[at]).overlaps(area) {
      return true
    }

    if not words[at].starts_with("C") { continue }
    for percent in 0..=100 {
      if area.has(on_curve(course[at - 1..at + 3], percent)) { return true }
    }
  }

  false
}

// De Casteljau's construction.
fn on_curve(controls: [Spot], percent: Int) -> Spot {
  if controls is [only] { return only }
  (from, to) = (on_curve(controls[..controls.size - 1], percent), on_curve(controls[1..], percent))
  Spot { x: from.x + (to.x - from.x) * percent / 100, y: from.y + (to.y - from.y) * percent / 100 }
}

pub fn SeenTrace.links(self) -> List<SeenLink> {
  @strokes.map(stroke => stroke.link).filter(((from, to)) => from != to)
}

pub fn Reading.links(self) -> List<SeenLink> {
  Set.of(@traces.flat_map(trace => trace.links())).keys().sorted()
}

// Follows each trace from its location, and returns the stop that each card stands for. It expects
// to meet just the journey's stops, in order, and that no card stands for two.
pub fn Reading.follow(self, expected: [Journey]) -> List<Stop> {
  expect @traces.size == expected.size
  var stops = Map<Int, Stop>()
  for at, journey in expected {
    links = @traces[at].links()
    var here: List<Int> = [
      @cards.find_where(card => card.title == journey.site) else panic("a location is missing"),
    ]
    var followed = List<SeenLink>()
    for step in journey.steps {
      expect here.map(card => @cards[card].title) == step.map(stop => stop.title)
      for rank, card in here { expect stops.get_or_insert(card, step[rank]) == step[rank] }

      next = Set.of(links.filter(link => here.has(link.0)).map(link => link.1)).keys()
      for from in here { followed.append(next.map(to => (from, to))) }
      here = next.sorted_by(card => @cards[card].title[..])
    }

    expect here.is_empty() and links.sorted() == followed.sorted()
  }

  List.filled_by(@cards.size, card => stops.get(card) else panic("no trace passes this card"))
}

fn between(text: Str, start: Str, end: Str) -> Str {
  (text.cut_text(start).1 else panic("no {start} in {text}")).cut_text(end).0
}

fn number(text: Str) -> Int { text.to_int() else panic("{text} isn't a number") }

fn elements(svg: Str, start: Str) -> List<Str> {
  svg.split_text(start).list()[1..].map(rest => rest.cut_text("</g>").0)
}

fn attribute(element: Str, name: Str) -> Int { number(between(element, " {name}=\"", `"`)) }

fn words_of(group: Str, class: Str) -> Text {
  between(between(group, "<text class=\"{class}\"", "/text>"), ">", "<").replace("&#39;", "'")
}

fn texts(markup: Str) -> List<Text> {
  markup.split('>').map(piece => "{piece.cut('<').0.trim()}").filter(text => not text.is_empty())
}

// An indented line carries on the one above it.
fn paragraphs(markup: Str) -> List<Text> {
  var found = List<Text>()
  for line in markup.lines().filter(line => line.starts_with("<text x=")) {
    words = between(line, ">", "<")
    if attribute(line, "x") == 0 {
      found.push(words)
    } else {
      found[found.size - 1].add(" {words}")
    }
  }

  found
}

fn rectangle(group: Str) -> Area {
  element = between(group, "<rect", "/>")
  left = attribute(element, "x")
  top = attribute(element, "y")
  Area {
    left,
    top,
    right: left + attribute(element, "width"),
    bottom: top + attribute(element, "height"),
  }
}

// What a text covers. A monospace character is about 0.6 of its size wide, and 0.8 of it tall.
fn label(group: Str, class: Str, font_size: Int) -> Area {
  element = between(group, "<text class=\"{class}\"", ">")
  (x, y) = (attribute(element, "x"), attribute(element, "y"))
  width = words_of(group, class).char_count() * font_size * 6 / 10
  Area { left: x, top: y - font_size * 8 / 10, right: x + width, bottom: y }
}

fn translation(group: Str) -> (Int, Int) {
  [x, y] = between(group, "translate(", ")").words().map(number) else panic("that's a point")
  (x, y)
}

fn badge(group: Str) -> SeenMark {
  (x, y, radius) = (attribute(group, "cx"), attribute(group, "cy"), attribute(group, "r"))
  mark(group, Area { left: x - radius, top: y - radius, right: x + radius, bottom: y + radius })
}

fn tag(group: Str) -> SeenMark {
  (left, top) = translation(group)
  mark(group, Area {
    left,
    top,
    right: left + attribute(group, "width"),
    bottom: top + attribute(group, "height"),
  })
}

fn mark(group: Str, area: Area) -> SeenMark {
  SeenMark { text: between(between(group, "<text", "/text>"), ">", "<"), area }
}

fn spots(path_data: Str) -> List<Spot> {
  path_data.words().map(word => {
    [x, y] =
      word.trim_chars(ascii_set("MLC")).split(',').map(number) else panic("{word} isn't a point")
    Spot { x, y }
  })
}

fn spanned(one: Spot, other: Spot) -> Area {
  Area {
    left: min(one.x, other.x),
    top: min(one.y, other.y),
    right: max(one.x, other.x),
    bottom: max(one.y, other.y),
  }
}

fn card_at(cards: [SeenCard], spot: Spot) -> Int {
  cards.find_where(card => card.area.has(spot)) else panic("{spot} is on no card")
}

fn strokes_of(path: Str, cards: [SeenCard]) -> List<SeenStroke> {
  between(path, ` d="M`, `"`).split('M').map(path_data => {
    course = spots(path_data)
    (start, end) = (course[0], course[course.size - 1])
    SeenStroke {
      class: path.cut('"').0,
      path_data,
      pieces: List.filled_by(course.size - 1, at => spanned(course[at], course[at + 1])),
      start,
      end,
      link: (card_at(cards, start), card_at(cards, end)),
    }
  })
}

fn ribbon_ends(path: Str, cards: [SeenCard]) -> SeenLink {
  outline = spots(between(path, ` d="`, " Z"))
  far_end = outline.max_by(spot => spot.x) else panic("it's empty")
  (card_at(cards, outline[0]), card_at(cards, far_end))
}
