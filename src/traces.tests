import ./incidents { Host, Incident, Site }

// Writes each hop as `address@time`, with | between a hop's replies and * for silence.
fn outline(trace: Trace) -> Text {
  trace.hops
    .map(replies => {
      if replies.is_empty() { return "*" }
      replies.map(reply => "{reply.address}@{reply.time else 0}").join("|")
    })
    .join(" ")
}

const heading = "traceroute to origin.example (203.0.113.9), 30 hops max, 60 byte packets\n"

test "reads Linux traceroute, keeping each router's quickest answer" {
  traces = parse(
    heading + """
      # Saved during the incident.
       1  gw.example (10.0.0.1)  0.412 ms  0.300 ms  0.350 ms
       2  * * *
       3  * 192.0.2.1 (192.0.2.1) [AS64500]  5.000 ms 192.0.2.2 <MPLS:L=1,E=0>  6.000 ms
       4  203.0.113.9  9.500 ms *  9.250 ms
      """
  )
  expect traces.size == 1
    and traces[0].named_destinations.map(address => "{address}") == ["203.0.113.9"]
  expect outline(traces[0]) == "10.0.0.1@0.300 * 192.0.2.1@5.000|192.0.2.2@6.000 203.0.113.9@9.250"
  expect traces[0].hops[0][0].host == "gw.example" and traces[0].hops[2][0].host is none
}

test "reads BSD traceroute, which has no heading and continues a hop on the next line" {
  traces = parse(" 1  2001:DB8:0::1  1.0 ms\r\n    b.example (2001:db8::2)  2.0 ms !\r\n")
  expect outline(traces[0]) == "2001:db8::1@1.000|2001:db8::2@2.000"
  expect traces[0].named_destinations.is_empty() and not traces[0].was_rejected
}

test "a hop with no line is silent" {
  expect outline(parse("2 192.0.2.1 1 ms\n5 192.0.2.2 2 ms")[0])
    == "* 192.0.2.1@1.000 * * 192.0.2.2@2.000"
}

test "each heading begins a trace" {
  traces = parse("\u{feff}{heading}1 192.0.2.1 1 ms\n\n$ traceroute x\n{heading}1 * * *\n")
  expect traces.map(outline) == ["192.0.2.1@1.000", "*"]
}

test "only an error from the last hop to answer rejects the trace" {
  expect parse("1 192.0.2.1 1 ms !H\n2 * * *")[0].was_rejected
  expect not parse("1 192.0.2.1 1 ms !X\n2 192.0.2.2 2 ms")[0].was_rejected
}

test "a damaged trace is refused, with its line" {
  expect parse("\n") fails BadTrace { line_number: 1, problem: :no_trace }
  expect parse("\n{heading}{heading}1 *") fails BadTrace { line_number: 2, problem: :no_hops }
  expect parse("1 *\n{heading}") fails BadTrace { line_number: 2, problem: :no_hops }
  expect parse("1 *\nhello") fails BadTrace { line_number: 2, problem: :unknown_line }
  expect parse("traceroute to x y") fails BadTrace { line_number: 1, problem: :bad_heading }
  expect parse("2 *\n{each("0", "2", "256")} *") fails BadTrace {
    line_number: 2,
    problem: :bad_hop_number,
  }

  expect parse("3 *\n2 *") fails BadTrace { line_number: 2, problem: :bad_hop_number }
  expect parse(
    each("1 host 1 ms", "1 1 ms", "1 192.0.2.1 -1 ms", "1 192.0.2.300 1 ms")
  ) fails BadTrace { line_number: 1, problem: :bad_probe }
}

test "a heading with no hops is only refused once another trace starts, or the file ends" {
  expect parse("{heading}$\n{each("", "1 *\n", heading)}") fails BadTrace {
    line_number: 1,
    problem: :no_hops,
  }

  expect parse("{heading}$\n2 *\n") fails BadTrace { line_number: 3, problem: :after_prompt }
}

test "after a prompt, only a file's first trace may start beyond hop 1" {
  expect parse("$ traceroute -f 2 x\n2 *\n").map(outline) == ["* *"]
  expect parse("1 *\n$ traceroute -f 2 x\n2 *\n") fails BadTrace {
    line_number: 3,
    problem: :after_prompt,
  }
}

test "reads mtr reports" {
  traces = parse("""
    Start: 2027-01-08T10:00:00+0000
    HOST: edge                  Loss%   Snt   Last   Avg  Best  Wrst StDev
      1.|-- gw.example (10.0.0.1) 0.0%   10    0.5   0.4   0.3   0.6   0.1
      2.|-- ???                 100.0    10    0.0   0.0   0.0   0.0   0.0
      3.|-- 192.0.2.1           10.0%    10    5.5   5.4   5.1   5.6   0.1
        |  `|-- 192.0.2.2
            192.0.2.3
        [MPLS: Lbl 24001 TC 0 S 1 TTL 1]
    HOST: edge                  Best Loss%
      1. AS64500  192.0.2.1      7.0  0.0%
      2. AS???    ???            0.0 100.0
    """)
  expect traces.map(outline)
    == ["10.0.0.1@0.300 * 192.0.2.1@5.100|192.0.2.2@5.100|192.0.2.3@5.100", "192.0.2.1@7.000 *"]
}

test "an mtr row needs an address and all of its columns" {
  row = each("1.|-- gw.example 0.0% 1.0", "1.|-- 192.0.2.1 0.0%", "1.|-- 192.0.2.1 0.0% soon")
  expect parse("HOST: edge Loss% Best\n{row}") fails BadTrace {
    line_number: 2,
    problem: :bad_mtr_row,
  }
}

test "BSD's AS number may begin a hop's further line" {
  expect outline(parse("1 [AS1] 192.0.2.1 1 ms\n  [AS2] b.example (192.0.2.2) 2 ms")[0])
    == "192.0.2.1@1.000|192.0.2.2@2.000"
}

test "a file may hold several BSD runs" {
  run = "$ traceroute origin\n 1  192.0.2.1  1 ms\n 2  192.0.2.9  5 ms\n"
  expect parse(run + run).map(outline) == List.filled(2, "192.0.2.1@1.000 192.0.2.9@5.000")
}

test "a file's runs are read as each would be alone, whichever tools made them" (seed: u32) {
  runs = Incident(seed).sites.flat_map(site => site.runs)
  site = Site { name: "edge", runs, is_named_slow: false }
  expect parse(site.file()) == runs.flat_map(run => parse(Site { ..site, runs: [run] }.file()))
}

test "a note that begins with an address isn't a further router of mtr's" {
  text = "HOST: edge Loss% Best\n1.|-- 192.0.2.1 0.0% 1.0\n192.0.2.9 was down at the time"
  expect parse(text) fails BadTrace { line_number: 3, problem: :unknown_line }
}

test "no line of hops may have words left over" (seed: u32) {
  lines = Incident(seed).sites[0].file().lines().map(line => "{line}")
  for at, line in lines {
    // Generated files indent their hops, and not their headings.
    if not line.starts_with(" ") { continue }
    damaged = lines[..at].join("\n") + "\n{line} was down"
    expect parse(damaged) fails BadTrace { .. }
  }
}

test "a hop of mtr's is silent just if no probe was answered, whichever columns say so" {
  (answered, loss) = each((0, "100.0"), (0, "100.0%"), (1, "99.9%"), (1000, "0.0%"))
  (columns, cells) = each(
    ("Loss% Snt Best", "{loss} 1000 0.0"),
    ("Best Loss%", "0.0 {loss}"),
    ("Rcv Best", "{answered} 0.0"),
    ("Drop Snt Best", "{1000 - answered} 1000 0.0"),
  )
  further = each("", "\n  |  `|-- 192.0.2.2")
  hops = parse("HOST: edge {columns}\n1.|-- 192.0.2.1 {cells}{further}\n")[0].hops
  expect hops.size == 1 and hops[0].is_empty() == (answered == 0)
  expect hops[0].is_empty() or hops[0][0].time == 0
}

// A generated file, and the same with its addresses bare, as traceroute -n prints them.
fn sample_files(seed: u32) -> List<Text> {
  named = Incident(seed).sites[0].file()
  [named, named.replace("r.example (", "").replace(")  ", "  ")]
}

// In a generated file, that's each line before a trace's hops, and the first hop of BSD's.
fn is_between_traces(lines: [Str], at: Int) -> Bool {
  not lines[at].starts_with(" ") or lines[at - 1].starts_with("$")
}

test "a prompt changes nothing between traces, and inside one it's refused" (seed: u32) {
  for file in sample_files(seed) {
    lines = file.lines()
    for at in 0..lines.size {
      text = "{lines[..at].join("\n")}\n$ date\n\n# a remark\n{lines[at..].join("\n")}\n"
      if is_between_traces(lines, at) {
        expect parse(text) == parse(file)
      } else if lines[at].starts_with(" 1 ") {
        // This hop begins a trace, which leaves the heading's with none.
        expect parse(text) fails BadTrace { problem: :no_hops, .. }
      } else {
        expect refused_line(text) == at + 4
      }
    }
  }
}

fn refused_line(text: Str) -> Int? {
  _ = parse(text) catch e { return e.line_number }
  none
}

test "what another command prints is refused, whatever trace is above it" (seed: u32, host: Host) {
  file = Incident(seed).sites[0].file().trim_end()
  address = host.address
  for printed in [
    "{address}",
    "    {address}",
    "r.example ({address})",
    "{address}  1 ms",
    "99  {address}  1 ms",
    "99.|-- {address} 0.0% 10 1.0 1.0 1.0 1.0 0.0",
    "1",
    "99",
  ] {
    expect refused_line("{file}\n$ command\n{printed}\n") == file.lines().size + 2
  }

  // A number doesn't begin a file's first trace either.
  expect refused_line("$ nproc\n4\n{file}\n") == 2
}

test "an address alone on an unindented line is refused anywhere" (seed: u32, host: Host) {
  file = Incident(seed).sites[0].file()
  lines = file.lines()
  for at in 1..=lines.size {
    text = "{lines[..at].join("\n")}\n{host.address}\n{lines[at..].join("\n")}\n"
    expect refused_line(text) == at + 1
  }
}

test "a file that's cut off at any byte is refused, or has only routers that answered" (seed: u32) {
  for file in sample_files(seed) {
    whole = parse(file)
    for size in 0..file.size {
      found = parse(file[..size]) catch _ { continue }
      for number, trace in found {
        for at, replies in trace.hops {
          expect replies.all(
            reply => whole[number].hops[at].any(real => real.address == reply.address)
          )
        }
      }
    }
  }
}

test "a file needs no last newline if its last address is known to be whole, or is in a remark" {
  ending = each("1 a (192.0.2.1)", "1 192.0.2.1 ", "1 192.0.2.1\r", "1 192.0.2.1\n# to 192.0.2.9")
  expect outline(parse(ending)[0]) == "192.0.2.1@0.000"
}

test "a further router with a time isn't a stray address, even if it isn't indented" (host: Host) {
  expect parse("1 192.0.2.1 1 ms\n{host.address} 2 ms\n")[0].hops[0].size == 2
}
