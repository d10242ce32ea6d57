// These tests read the finished SVG as a person would, from its shapes alone, and compare what they
// see with the sketches that it was made from.
import ./picture
import ./sketches { Samples, sample_survey }

data SeenCard { word: Text, box: Box }

// A line from one card to another, by their positions in the file.
data SeenLink { from: Int, to: Int, is_dashed: Bool }

fn between(text: Str, start: Str, end: Str) -> Str {
  (text.cut_text(start).1 else panic("no {start} in {text}")).cut_text(end).0
}

fn number(text: Str) -> Int { text.to_int() else panic("{text} isn't a number") }

fn elements(svg: Str, start: Str) -> List<Str> {
  svg.split_text(start).list()[1..].map(rest => rest.cut_text("</g>").0)
}

// Each card's word is a location's number, a router's letter, or a star for each silent hop.
fn see_cards(svg: Str) -> List<SeenCard> {
  elements(svg, `<g class="card `).map(card => {
    title = between(between(card, `<text class="title"`, "/text>"), ">", "<")
    word: Text = if title.contains("silent") {
      "*".repeat(number(title.cut(' ').0))
    } else if title.strip_prefix("192.0.2.") is some(last) {
      "{Char(u8(number(last)))}"
    } else {
      title
    }

    left = number(between(card, ` x="`, `"`))
    top = number(between(card, ` y="`, `"`))
    right = left + number(between(card, ` width="`, `"`))
    SeenCard {
      word,
      box: Box { left, top, right, bottom: top + number(between(card, ` height="`, `"`)) },
    }
  })
}

fn card_at(seen: [SeenCard], point: Str) -> Int {
  [x, y] =
    point.trim_chars(ascii_set("MLC")).split(',').map(number) else panic("{point} isn't a point")
  seen.find_where(
    card => card.box.left <= x <= card.box.right and card.box.top <= y <= card.box.bottom
  ) else panic("{point} is on no card")
}

fn see_links(seen: [SeenCard], trace: Str) -> List<SeenLink> {
  var links = List<SeenLink>()
  for path in elements(trace, "<path ") {
    for stroke in between(path, ` d="M`, `"`).split('M') {
      points = stroke.words().list()
      link = SeenLink {
        from: card_at(seen, points[0]),
        to: card_at(seen, points[points.size - 1]),
        is_dashed: path.starts_with(`class="silent"`),
      }

      expect link.is_dashed == [link.from, link.to].any(card => seen[card].word.starts_with("*"))
      if link.from != link.to { links.push(link) }
    }
  }

  links
}

// The words of each step of a sketch, from its location on.
fn expected_steps(location: Int, sketch: Str) -> List<List<Text>> {
  var joined = "{location} {sketch}"
  while joined.contains("* *") { joined = joined.replace("* *", "**") }
  joined.words().map(step => step.split('|').map(word => "{word}").sorted())
}

// What a step's word stands for. A gap is told apart by its ends, or by its trace if it has no end.
fn identity(steps: [List<Text>], at: Int, word: Str) -> Text {
  if not word.starts_with("*") { return word }
  if at + 1 == steps.size {
    "{word} lost by {steps[0]}"
  } else {
    "{steps[at - 1]}{word}{steps[at + 1]}"
  }
}

test "the picture keeps the rules" (samples: Samples) {
  svg = picture.svg(sample_survey(samples))
  seen = see_cards(svg)
  traces = elements(svg, `<g class="trace"`)
  expect traces.size == samples.size

  var identities = Map<Int, Text>(), drawn_links = Set<(Int, Int)>()
  var slow = Set<(Text, Text)>(), healthy = Set<(Text, Text)>()
  for location, sample in samples {
    steps = expected_steps(location, sample.sketch())
    links = see_links(seen, traces[location])
    var here: List<Int> = [
      seen.find_where(card => card.word == "{location}") else panic("a location is missing"),
    ]
    for at, words in steps {
      // Following the trace meets its hops in order, and a card never stands for two things.
      expect here.map(card => seen[card].word).sorted() == words
      for card in here {
        stands_for = identity(steps, at, seen[card].word)
        expect identities.get_or_insert(card, stands_for) == stands_for
      }

      here = Set.of(links.filter(link => here.has(link.from)).map(link => link.to)).keys()
    }

    expect here.is_empty()
    edit used = if sample.is_slow { slow } else { healthy }
    for link in links {
      expect seen[link.from].box.right < seen[link.to].box.left
      _ = drawn_links.add((link.from, link.to))
      _ = used.add(meaning(identities, link.from, link.to))
    }
  }

  highlighted = elements(svg, `<path class="suspect`).map(path => {
    points = between(path, ` d="`, " Z").words().list()
    (
      card_at(seen, points[0]),
      card_at(
        seen,
        points.max_by(point => number(point.trim_chars(ascii_set("MLC")).cut(',').0))
          else panic("it's empty"),
      ),
    )
  })

  only_slow = slow.difference(healthy)
  expect highlighted.sorted()
    == drawn_links.keys()
      .filter(((from, to)) => only_slow.has(meaning(identities, from, to)))
      .sorted()
}

fn meaning(identities: Map<Int, Text>, from: Int, to: Int) -> (Text, Text) {
  (identities.get(from) else panic("a stray line"), identities.get(to) else panic("a stray line"))
}
