// Reads the saved output of traceroute.
import addr { Addr }

pub type Milliseconds = Decimal(3)

// A router that answered a hop, with the quickest of its answers.
pub data Reply { address: Addr, host: Text? = none, time: Milliseconds? = none }

pub data Trace {
  // This is none if the trace was saved without a heading that names it.
  destination: Addr? = none,
  // `hops[0]` has the replies to hop 1. A silent hop has none.
  hops: List<List<Reply>> = [],
  // Whether the last hop to answer reported an error, such as !H for an unreachable host.
  was_rejected: Bool = false,
}

pub table Problem | message: Str {
  no_trace        | "there's no trace here"
  no_hops         | "this trace has no hops"
  unknown_line    | "this isn't a line of a trace"
  bad_heading     | "the heading has no destination address in parentheses"
  bad_hop_number  | "hop numbers must rise, and be from 1 to 255"
  bad_probe       | "expected an IP address, a time in ms or *"
}

pub data BadTrace { line_number: Int, problem: Problem }

// A hop's number is a packet's time to live, which is one byte.
const max_hop_number = 255

// Returns every trace in a file. Each heading begins a new one.
pub fn parse(text: Str) -> List<Trace> {
  var traces = List<Trace>(), heading_line = 1
  for index, line in text.trim_prefix("\u{feff}").lines() {
    words = line.words().list()
    if is_remark(words) { continue }
    line_number = index + 1
    heading = parse_heading(words) catch problem { fail BadTrace { line_number, problem } }
    if heading is some(started) {
      check_last_has_hops(traces, heading_line)
      traces.push(started)
      heading_line = line_number
      continue
    }

    // BSD prints its heading to standard error, so a saved trace may begin at its first hop.
    if traces.is_empty() { traces.push(Trace {}) }
    traces[traces.size - 1].add_line(words) catch problem { fail BadTrace { line_number, problem } }
  }

  if traces.is_empty() { fail BadTrace { line_number: 1, problem: :no_trace } }
  check_last_has_hops(traces, heading_line)
  traces
}

fn check_last_has_hops(traces: [Trace], heading_line: Int) {
  if traces.last() is some(last) and last.hops.is_empty() {
    fail BadTrace { line_number: heading_line, problem: :no_hops }
  }
}

// Blank lines, comments, shell prompts and warnings say nothing about the route.
fn is_remark(words: [Str]) -> Bool {
  first = words.first() else return true
  first.starts_with("#") or first is "$" | "traceroute:" | "traceroute6:"
}

// Returns an empty trace if the line is a heading.
fn parse_heading(words: [Str]) -> Trace? {
  match words {
    ["traceroute" | "traceroute6", "to", _, address, ..] => {
      destination = bracketed_address(address.trim_suffix(",")) else fail Problem.bad_heading
      Trace { destination }
    }
    else => none
  }
}

fn Trace.add_line(edit self, words: [Str]) {
  if words[0].parse_digits(10) is some(number) {
    @start_hop(number)
    @add_probes(words[1..])
  } else if not @hops.is_empty() and parse_responder(words) is not none {
    // BSD gives each further router of a hop its own line.
    @add_probes(words)
  } else {
    fail Problem.unknown_line
  }
}

// A hop whose line is missing counts as silent, so that its neighbors don't look adjacent.
fn Trace.start_hop(edit self, number: Int) {
  if not @hops.size < number <= max_hop_number { fail Problem.bad_hop_number }
  while @hops.size < number { @hops.push([]) }
}

// Reads words such as `a.example (192.0.2.1) 1.2 ms * 192.0.2.2 1.4 ms !H` into the last hop.
fn Trace.add_probes(edit self, words: [Str]) {
  var at = 0, responder: Reply? = none
  while at < words.size {
    if parse_responder(words[at..]) is some((reply, word_count)) {
      @add_reply(reply)
      responder = reply
      at += word_count
    } else if words[at..] is [number, "ms", ..] {
      reply = responder else fail Problem.bad_probe
      @add_reply(Reply { ..reply, time: parse_time(number) else fail Problem.bad_probe })
      at += 2
    } else {
      if words[at].starts_with("!") {
        // BSD's bare ! only means that the reply's own time to live was low.
        if words[at] != "!" { @was_rejected = true }
      } else if words[at] != "*" and not is_annotation(words[at]) {
        fail Problem.bad_probe
      }

      at += 1
    }
  }
}

fn Trace.add_reply(edit self, reply: Reply) {
  edit replies = @hops[@hops.size - 1]
  if replies.is_empty() { @was_rejected = false }
  if edit replies.first_where(known => known.address == reply.address) is some(known) {
    if reply.time is some(time) { known.time = min(time, known.time else time) }
  } else {
    replies.push(reply)
  }
}

// AS numbers, MPLS labels and path MTUs.
fn is_annotation(word: Str) -> Bool {
  word.starts_with("[") or word.starts_with("<MPLS:") or word.starts_with("F=")
}

// Reads `host (address)` or `address` from the start of `words`, and says how many words it took.
fn parse_responder(words: [Str]) -> (Reply, Int)? {
  first = try words.first()
  if words.get(1) is some(second) and bracketed_address(second) is some(address) {
    host: Text? = if parse_address(first) is none { first } else { none }
    return (Reply { address, host }, 2)
  }

  (Reply { address: try parse_address(first) }, 1)
}

fn bracketed_address(word: Str) -> Addr? {
  parse_address(try (try word.strip_prefix("(")).strip_suffix(")"))
}

fn parse_address(word: Str) -> Addr? {
  (address, _zone) = try addr.parse_with_zone(word)
  address.unmapped()
}

pub fn parse_time(word: Str) -> Milliseconds? {
  time = try Milliseconds.read(word)
  if time < 0 { none } else { time }
}
