// The files that the tests of the command give it, and the answers that they expect.
import server/scenarios { CommandResult, read_file, run_command, write_file }
import ../readings { Reading }

const origin_heading = "traceroute to origin.example (203.0.113.80), 30 hops max, 60 byte packets\n"
pub const mtr_heading = "HOST: edge            Loss%  Snt   Last    Avg   Best   Wrst  StDev\n"

// A trace to the origin, with a hop for each item, such as "192.0.2.1 1 ms". BSD's has no heading.
pub fn traceroute(hops: [Text], has_heading: Bool = true) -> Text {
  lines = List.filled_by(hops.size, at => " {at + 1}  {hops[at]}\n").join("")
  if has_heading { "{origin_heading}{lines}" } else { lines }
}

pub fn write_trace(location: Str, hops: [Text]) { write_file("{location}.txt", traceroute(hops)) }

// The usual slow route has this link, which adds 145 ms, and then the origin.
pub const slow_link: List<Text> = ["198.51.100.1  5 ms", "198.51.100.9  150 ms"]
pub const slow_hops: List<Text> = slow_link + ["203.0.113.80  151 ms"]
pub const cut_off_hops: List<Text> = slow_link + ["* * *", "* * *"]

// The same route, as mtr reports it.
pub const slow_mtr_report = """
  {mtr_heading}  1.|-- 198.51.100.1  0.0% 10 5.0 5.0 5.0 5.0 0.0
    2.|-- 198.51.100.9  0.0% 10 150.0 150.0 150.0 150.0 0.0
    3.|-- 203.0.113.80  0.0% 10 151.0 151.0 151.0 151.0 0.0

  """

// The fault between fra and ams slows krakow and warsaw, while sydney and perth are just far away.
// krakow and warsaw reach fra by different aliases, and krakow's first router answers late.
pub fn write_transit_incident() {
  write_trace("krakow", [
    "192.0.2.1  95 ms",
    "198.51.100.1  21 ms",
    "198.51.100.9  131 ms",
    "203.0.113.80  140 ms",
  ])
  write_trace("warsaw", [
    "192.0.2.2  2 ms",
    "198.51.100.2  20 ms",
    "198.51.100.9  132.5 ms",
    "203.0.113.80  141 ms",
  ])
  write_trace("dublin", ["192.0.2.3  1 ms", "198.51.100.9  10 ms", "203.0.113.80  19 ms"])
  write_trace("sydney", [
    "192.0.2.4  1 ms",
    "198.51.100.33  2 ms",
    "198.51.100.41  152 ms",
    "203.0.113.80  170 ms",
  ])
  write_trace("perth", [
    "192.0.2.5  20 ms",
    "198.51.100.33  45 ms",
    "198.51.100.41  196 ms",
    "203.0.113.80  215 ms",
  ])
  write_file(
    "t.csv",
    """
      address,router,owner
      192.0.2.0/24,,Access
      198.51.100.0/24,,Transit
      198.51.100.1,fra,
      198.51.100.2,fra,
      198.51.100.9,ams,
      198.51.100.33,syd,
      198.51.100.41,lax,
      """,
  )
}

// The arguments that name some of that incident's files, or all of them.
pub const europe = "krakow.txt warsaw.txt dublin.txt --networks t.csv"
pub const world = "krakow.txt warsaw.txt dublin.txt sydney.txt perth.txt -n t.csv"

pub const transit_delay = "fra (Transit) → ams (Transit) adds 110 to 112.5 ms for krakow, warsaw"

pub fn refusal(exit_code: u8, message: Str) -> CommandResult {
  CommandResult { exit_code, stderr: "pathmerge: {message}\n" }
}

// A run that prints just these findings. Without --delays, `delays` is none.
pub fn report(
  heading: Str,
  tally: Str,
  stretches: [Text] = [],
  delays: List<Text>? = none,
) -> CommandResult {
  var stdout = "{heading}\n{tally}\n"
  stdout.add(section("Stretches that slow locations have in common", stretches))
  if delays is some(lines) { stdout.add(section("Where the delay begins", lines)) }
  CommandResult { stdout }
}

fn section(title: Str, lines: [Text]) -> Text {
  "\n{title}\n{if lines.is_empty() { "None." } else { lines.join("\n") }}\n"
}

// What a tally may end with.
pub const none_slow = "With no slow trace, nothing is highlighted."

pub const none_healthy =
  "With no healthy trace to compare, all that the slow ones use is highlighted."

// Returns the picture of the locations a and b, which have the same traces, and c.
pub fn draw_three(a_and_b: Str, c: Str, options: Str) -> Text {
  for name in ["a.txt", "b.txt"] { write_file(name, a_and_b) }
  write_file("c.txt", c)
  expect run_command("a.txt b.txt c.txt {options} -o out.svg") == CommandResult {}
  read_file("out.svg") else panic("it was saved")
}

// Beside the slow traces a and b, the trace c has to be unmeasured, and to clear nothing.
pub fn check_clears_nothing(c: Str, options: Str) {
  svg = draw_three(traceroute(slow_hops, has_heading: false), c, options)
  expect svg.contains(">Routes from 3 locations to 203.0.113.80<")
  expect svg.contains("2 slow, 1 unmeasured.")
  expect Reading(svg).stretches
    == ["1 198.51.100.1 → 198.51.100.9 → 203.0.113.80, used by 2 of 2 slow locations: a, b"]
}
