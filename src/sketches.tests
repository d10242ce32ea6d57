// A short way to write traces in tests. In "a b|c * z", each word is a hop, each letter is a
// router, | joins the routers of one hop, and * is silence. Every trace is sent to z. Hop n answers
// in n ms, unless the router has a time of its own, as in a=7.5, or gives none, as in a=?.
import ./directory
import ./gaps { Place }
import ./routes { Route }
import ./survey { Location, Survey }
import ./suspects { Criteria }
import ./traces { Milliseconds }

fn address(letter: Str) -> Text { "192.0.2.{Int(letter[0])}" }

// The sketch as traceroute would have printed it.
fn printed(sketch: Str) -> Text {
  var text = "traceroute to origin ({address("z")}), 30 hops max\n"
  for index, hop in sketch.words().list() {
    text.add("{index + 1} {hop.split('|').map(word => probe(word, index + 1)).join(" ")}\n")
  }

  text
}

fn probe(word: Str, hop: Int) -> Text {
  match word.cut('=') {
    ("*", _) => "*"
    (router, none) => "{address(router)} {hop} ms"
    (router, some("?")) => address(router)
    (router, some(time)) => "{address(router)} {time} ms"
  }
}

// The routes start from the locations 0, 1, 2 and so on.
pub fn sketch_routes(sketches: [Str], owners: Str = "address,owner") -> List<Route> {
  listed = directory.parse(owners)
  var all = List<Route>()
  for number, sketch in sketches {
    all.push(Route(number, "{number}", traces.parse(printed(sketch))[0], listed))
  }

  all
}

// A router's letter, a location's name, or a star for each silent hop.
pub fn letter(place: Place) -> Text {
  match place {
    :known(:address(found) | :private(_, found)) => "{Char(found.bytes()[3])}"
    :known(:location(name) | :router(name)) => name
    :gap(gap) => "*".repeat(gap.length)
    :lost(_, length) => "*".repeat(length) + "?"
  }
}

// Generated traces have few routers, so they often overlap, loop and disagree about the order.
pub table SampleHop | word: Str {
  a                 | "a"
  b                 | "b"
  c                 | "c"
  d                 | "d"
  e                 | "e"
  z                 | "z"
  a_or_b            | "a|b"
  c_or_d            | "d|c"
  silent            | "*"
  long_silence      | "* *"
}

pub data Sample { first: SampleHop, rest: SampleHops, is_slow: Bool }
type SampleHops = List<SampleHop> where it.size <= 8
pub type Samples = List<Sample> where 1 <= it.size <= 8

pub fn Sample.sketch(self) -> Text { ([@first] + @rest).map(hop => hop.word).join(" ") }

pub fn sample_routes(samples: [Sample], owners: Str = "address,owner") -> List<Route> {
  texts = samples.map(sample => sample.sketch())
  sketch_routes(texts.map(text => text[..]), owners)
}

// A table in which Access owns a, Bridge owns b and c, Detour owns d and Origin owns z.
pub const sample_owners = """
  address,owner
  192.0.2.97,Access
  192.0.2.98/31,Bridge
  192.0.2.100,Detour
  192.0.2.122,Origin
  """

// The locations are named 0, 1, 2 and so on, and `slow` lists those that are slow.
pub fn sketch_survey(
  sketches: [Str],
  slow: [Int] = [],
  delay_limit: Milliseconds? = none,
) -> Survey {
  locations = List.filled_by(sketches.size, at => Location {
    name: "{at}",
    traces: traces.parse(printed(sketches[at])),
  })

  Survey(
    locations,
    directory.parse(sample_owners),
    Criteria { slow_locations: slow.map(at => "{at}") },
    delay_limit,
  )
}

pub fn sample_survey(samples: [Sample]) -> Survey {
  texts = samples.map(sample => sample.sketch())
  slow = List.filled_by(samples.size, at => at).filter(at => samples[at].is_slow)
  sketch_survey(texts.map(text => text[..]), slow)
}
