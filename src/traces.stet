// Reads the saved output of traceroute and of `mtr --report`.
import addr { Addr }

pub type Milliseconds = Decimal(3)
pub type RoundTrip = Milliseconds where it >= 0

// A router that answered a hop, with the quickest of its answers.
pub data Reply {
  address: Addr,
  host: Text? = none,
  time: RoundTrip? = none,
  // mtr has one time for a hop's whole row, and any of the row's routers may have given it.
  is_row_time: Bool = false,
}

pub data Trace {
  // The destination in its heading, or else those that the user gave. It's empty if nobody says.
  named_destinations: List<Addr> = [],
  // `hops[0]` has the replies to hop 1. A silent hop has none.
  hops: List<List<Reply>> = [],
  // Whether the last hop to answer reported an error, such as !H for an unreachable host.
  was_rejected: Bool = false,
}

// Where the trace was headed. If nobody says, it's whatever answered the last hop, unless the
// trace stopped there because of an error or a loop.
pub fn Trace.destinations(self) -> List<Addr> {
  claim if not @named_destinations.is_empty() { result == @named_destinations }

  if not @named_destinations.is_empty() { return @named_destinations }
  last = (@hops.last() else return []).map(reply => reply.address)
  if @was_rejected or last.any(address => @has_passed_on(address)) { [] } else { last }
}

// Whether the address answered a hop, and only other routers answered a later one.
fn Trace.has_passed_on(self, address: Addr) -> Bool {
  first =
    @hops.find_where(replies => replies.any(reply => reply.address == address)) else return false
  @hops[first..].any(
    replies => not replies.is_empty() and replies.all(reply => reply.address != address)
  )
}

pub table Problem | message: Str {
  no_trace        | "there's no trace here"
  no_hops         | "this trace has no hops"
  unknown_line    | "this isn't a line of a trace"
  after_prompt    | "this line follows a prompt, and doesn't begin a trace"
  stray_address   | "an address alone on a line has to be indented"
  cut_off         | "the file ends in an address with no newline, so it may be cut off"
  bad_heading     | "the heading has no destination address in parentheses"
  bad_hop_number  | "hop numbers must rise, and be from 1 to 255"
  bad_probe       | "expected an IP address, a time in ms or *"
  bad_mtr_row     | "expected an IP address and mtr's columns (run mtr with -w, and -n or -b)"
}

pub data BadTrace { line_number: Int, problem: Problem }

// mtr's columns can be chosen by its user, so its heading says where the best time is.
type Format = traceroute | mtr(columns: List<Text>)

// A hop's number is a packet's time to live, which is one byte.
const max_hop_number = 255

// Returns every trace in a file. Each heading begins a new one, and so does going back to hop 1.
// A prompt ends one. A trace that doesn't name its own destination is given `destinations`.
pub fn parse(text: Str, destinations: [Addr] = []) -> List<Trace> {
  var traces = List<Trace>(), heading_line = 1, format = Format.traceroute, is_after_prompt = false
  lines = text.trim_prefix("\u{feff}").lines()
  for index, line in lines {
    words = line.words().list()
    if words is ["$", ..] { is_after_prompt = true }
    if is_remark(words) { continue }
    line_number = index + 1
    heading = parse_heading(words, destinations) catch problem {
      fail BadTrace { line_number, problem }
    }

    if heading is some((started, its_format)) {
      check_last_has_hops(traces, heading_line)
      traces.push(started)
      heading_line = line_number
      format = its_format
      is_after_prompt = false
      continue
    }

    if begins_without_heading(words, traces, is_after_prompt) {
      check_last_has_hops(traces, heading_line)
      traces.push(Trace { named_destinations: destinations })
      format = :traceroute
      is_after_prompt = false
    }

    if is_after_prompt { fail BadTrace { line_number, problem: :after_prompt } }
    if is_stray_address(line, words) { fail BadTrace { line_number, problem: :stray_address } }
    if line_number == lines.size and ends_in_address(text) {
      fail BadTrace { line_number, problem: :cut_off }
    }

    edit trace = traces[traces.size - 1]
    trace.add_line(words, format) catch problem { fail BadTrace { line_number, problem } }
  }

  if traces.is_empty() { fail BadTrace { line_number: 1, problem: :no_trace } }
  check_last_has_hops(traces, heading_line)
  traces
}

// BSD prints its heading to standard error, so a saved trace may begin at its first hop.
fn begins_without_heading(words: [Str], earlier: [Trace], is_after_prompt: Bool) -> Bool {
  // Many commands print just a number, and traceroute never does.
  if is_after_prompt and words.size == 1 { return false }
  last = earlier.last() else return true
  words[0] == "1" and (is_after_prompt or not last.hops.is_empty())
}

// BSD and mtr indent a hop's further routers, so this is some other command's output.
fn is_stray_address(line: Str, words: [Str]) -> Bool {
  words is [word] and line.starts_with(word) and parse_address(word) is not none
}

// Part of an address may be another address, so it's only known to be whole if something follows.
fn ends_in_address(text: Str) -> Bool {
  text.words().last() is some(word) and text.ends_with(word) and parse_address(word) is not none
}

fn check_last_has_hops(traces: [Trace], heading_line: Int) {
  if traces.last() is some(last) and last.hops.is_empty() {
    fail BadTrace { line_number: heading_line, problem: :no_hops }
  }
}

// Blank lines, comments, shell prompts, warnings, dates and labels say nothing about the route.
fn is_remark(words: [Str]) -> Bool {
  first = words.first() else return true
  first.starts_with("#") or first is "$" | "traceroute:" | "traceroute6:" | "Start:" | "[MPLS:"
}

// Returns an empty trace and its format if the line is a heading.
fn parse_heading(words: [Str], destinations: [Addr]) -> (Trace, Format)? {
  match words {
    ["traceroute" | "traceroute6", "to", _, address, ..] => {
      destination = bracketed_address(address.trim_suffix(",")) else fail Problem.bad_heading
      (Trace { named_destinations: [destination] }, :traceroute)
    }
    ["HOST:", _, ..] =>
      (Trace { named_destinations: destinations }, :mtr(words[2..].map(word => "{word}")))
    else => none
  }
}

fn Trace.add_line(edit self, words: [Str], format: Format) {
  match format {
    :traceroute => @add_traceroute_line(words)
    :mtr(columns) => @add_mtr_line(words, columns)
  }
}

fn Trace.add_traceroute_line(edit self, words: [Str]) {
  if words[0].parse_digits(10) is some(number) {
    @start_hop(number)
    @add_probes(words[1..])
  } else if not @hops.is_empty()
      and (words[0].starts_with("[AS") or parse_responder(words) is not none) {
    // BSD gives each further router of a hop its own line, with any AS number first.
    @add_probes(words)
  } else {
    fail Problem.unknown_line
  }
}

// Reads a row such as `3.|-- 192.0.2.1 0.0% 10 1.2 1.3 1.1 1.9 0.2`, or a further router below it.
fn Trace.add_mtr_line(edit self, words: [Str], columns: [Text]) {
  some(number) = words[0].trim_suffix("|--").strip_suffix(".")?.parse_digits(10) else {
    further = without_mtr_margin(words)
    (reply, word_count) = parse_responder(further) else fail Problem.unknown_line
    if @hops.is_empty() or word_count < further.size { fail Problem.unknown_line }

    // A row's figures cover all of its routers, so none of those below a silent row answered.
    first = @hops[@hops.size - 1].first() else return
    @add_reply(Reply { ..reply, time: first.time, is_row_time: true })
    return
  }

  @start_hop(number)
  row = without_mtr_margin(words[1..])
  if row is ["???", ..] and row[1..].size <= columns.size { return }
  (reply, word_count) = parse_responder(row) else fail Problem.bad_mtr_row
  cells = row[word_count..]
  if cells.size != columns.size { fail Problem.bad_mtr_row }
  var time: RoundTrip? = none
  if columns.find("Best") is some(best) {
    time = parse_time(cells[best]) else fail Problem.bad_mtr_row
  }

  if not is_total_loss(cells, columns) { @add_reply(Reply { ..reply, time, is_row_time: true }) }
}

// Whether a row says that no probe was answered. It may still show an address, and times of 0.0.
fn is_total_loss(cells: [Str], columns: [Text]) -> Bool {
  [loss, received, dropped, sent] = ["Loss%", "Rcv", "Drop", "Snt"].map(
    name => cells[try columns.find(name)].trim_suffix("%").to_float()
  ) else panic("there are four")
  loss == 100.0 or received == 0.0 or (dropped is not none and dropped == sent)
}

// Drops the tree that mtr draws before a router, and the AS number that -z adds.
fn without_mtr_margin(words: [Str]) -> [Str] {
  words[words.find_where(word => not is_mtr_margin(word)) else words.size..]
}

fn is_mtr_margin(word: Str) -> Bool {
  word is "|" | "|--" | "`|--" | "AS???" or word.strip_prefix("AS")?.parse_digits(10) is not none
}

// A hop whose line is missing counts as silent, so that its neighbors don't look adjacent.
fn Trace.start_hop(edit self, number: Int) {
  if not @hops.size < number <= max_hop_number { fail Problem.bad_hop_number }
  while @hops.size < number { @hops.push([]) }
}

// Reads words such as `a.example (192.0.2.1) 1.2 ms * 192.0.2.2 1.4 ms !H` into the last hop.
fn Trace.add_probes(edit self, words: [Str]) {
  var at = 0, responder: Reply? = none
  while at < words.size {
    if parse_responder(words[at..]) is some((reply, word_count)) {
      @add_reply(reply)
      responder = reply
      at += word_count
    } else if words[at..] is [number, "ms", ..] {
      reply = responder else fail Problem.bad_probe
      @add_reply(Reply { ..reply, time: parse_time(number) else fail Problem.bad_probe })
      at += 2
    } else {
      if words[at].starts_with("!") {
        // BSD's bare ! only means that the reply's own time to live was low.
        if words[at] != "!" { @was_rejected = true }
      } else if words[at] != "*" and not is_annotation(words[at]) {
        fail Problem.bad_probe
      }

      at += 1
    }
  }
}

fn Trace.add_reply(edit self, reply: Reply) {
  edit replies = @hops[@hops.size - 1]
  if replies.is_empty() { @was_rejected = false }
  if edit replies.first_where(known => known.address == reply.address) is some(known) {
    if reply.time is some(time) { known.time = min(time, known.time else time) }
  } else {
    replies.push(reply)
  }
}

// AS numbers, MPLS labels and path MTUs.
fn is_annotation(word: Str) -> Bool {
  word.starts_with("[") or word.starts_with("<MPLS:") or word.starts_with("F=")
}

// Reads `host (address)` or `address` from the start of `words`, and says how many words it took.
fn parse_responder(words: [Str]) -> (Reply, Int)? {
  first = try words.first()
  if words.get(1) is some(second) and bracketed_address(second) is some(address) {
    host: Text? = if parse_address(first) is none { first } else { none }
    return (Reply { address, host }, 2)
  }

  (Reply { address: try parse_address(first) }, 1)
}

fn bracketed_address(word: Str) -> Addr? {
  parse_address(try (try word.strip_prefix("(")).strip_suffix(")"))
}

pub fn parse_address(word: Str) -> Addr? {
  (address, _zone) = try addr.parse_with_zone(word)
  address.unmapped()
}

pub fn parse_time(word: Str) -> RoundTrip? { RoundTrip.of(try Milliseconds.read(word)) }
