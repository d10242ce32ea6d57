// Reads the saved output of traceroute and of `mtr --report`. This file says where traces begin and
// end, and has what the two tools share. Each tool's own lines are read in its part.
part traceroute, mtr

import addr { Addr }

pub type Milliseconds = Decimal(3)
pub type RoundTrip = Milliseconds where it >= 0

// A router that answered a hop, with the quickest of its answers.
pub data Reply {
  address: Addr,
  host: Text? = none,
  time: RoundTrip? = none,
  // mtr has one time for a hop's whole row, and any of the row's routers may have given it.
  is_row_time: Bool = false,
}

pub data Trace {
  // The destination in its heading, or else those that the user gave. It's empty if nobody says.
  named_destinations: List<Addr> = [],
  // `hops[0]` has the replies to hop 1. A silent hop has none.
  hops: List<List<Reply>> = [],
  // Whether the last hop to answer reported an error, such as !H for an unreachable host.
  was_rejected: Bool = false,
}

// Where the trace was headed. If nobody says, it's whatever answered the last hop, unless the
// trace stopped there because of an error or a loop.
pub fn Trace.destinations(self) -> List<Addr> {
  claim if not @named_destinations.is_empty() { result == @named_destinations }

  if not @named_destinations.is_empty() { return @named_destinations }
  last = (@hops.last() else return []).map(reply => reply.address)
  if @was_rejected or last.any(address => @has_passed_on(address)) { [] } else { last }
}

// Whether the address answered a hop, and only other routers answered a later one.
fn Trace.has_passed_on(self, address: Addr) -> Bool {
  first =
    @hops.find_where(replies => replies.any(reply => reply.address == address)) else return false
  @hops[first..].any(
    replies => not replies.is_empty() and replies.all(reply => reply.address != address)
  )
}

pub table Problem | message: Str {
  no_trace        | "there's no trace here"
  no_hops         | "this trace has no hops"
  unknown_line    | "this isn't a line of a trace"
  after_prompt    | "this line follows a prompt, and doesn't begin a trace"
  stray_address   | "an address alone on a line has to be indented"
  cut_off         | "the file ends in an address with no newline, so it may be cut off"
  bad_heading     | "the heading has no destination address in parentheses"
  bad_hop_number  | "hop numbers must rise, and be from 1 to 255"
  bad_probe       | "expected an IP address, a time in ms or *"
  bad_mtr_row     | "expected an IP address and mtr's columns (run mtr with -w, and -n or -b)"
}

pub data BadTrace { line_number: Int, problem: Problem }

// mtr's columns can be chosen by its user, so its heading says where the best time is.
type Format = traceroute | mtr(columns: List<Text>)

data Heading { format: Format, destination: Addr? = none }

data Line {
  number: Int,
  text: Str,
  words: List<Str>,
  may_be_cut_off: Bool,  // whether it ends the file in an address
}

// What a line does. A trace runs from its start to the next start, a prompt or the end of the file.
type Role =
  | remark
  | prompt
  | start(Heading?)  // BSD prints its heading to standard error, so it may start at its first hop
  | more_hops
  | other_output  // from a command that isn't a trace

type Position = top | in_trace(Format) | after_prompt

type Reader {
  destinations: List<Addr>,
  traces: List<Trace> = [],
  position: Position = :top,
  start_line: Int = 1,  // of the last trace
}

// Returns every trace in a file. One that doesn't name its own destination is given `destinations`.
pub fn parse(text: Str, destinations: [Addr] = []) -> List<Trace> {
  var reader = Reader { destinations }
  lines = text.trim_prefix("\u{feff}").lines()
  for index, content in lines {
    number = index + 1
    may_be_cut_off = number == lines.size and ends_in_address(text)
    line = Line { number, text: content, words: content.words().list(), may_be_cut_off }
    reader.add_line(line) catch Problem(problem) { fail BadTrace { line_number: number, problem } }
  }

  if reader.traces.is_empty() { fail BadTrace { line_number: 1, problem: :no_trace } }
  reader.check_last_has_hops()
  take reader.traces
}

fn Reader.add_line(edit self, line: Line) {
  match @role_of(line.words) {
    :remark => {}
    :prompt => @position = :after_prompt
    :start(heading) => {
      @start_trace(line.number, heading else Heading { format: :traceroute })
      if heading is none { @add_hops(line) }
    }
    :more_hops => @add_hops(line)
    :other_output => fail Problem.after_prompt
  }
}

fn Reader.role_of(self, words: [Str]) -> Role {
  first = words.first() else return :remark
  if first.starts_with("#") or is_traceroute_warning(first) or is_mtr_remark(first) {
    return :remark
  }

  if first == "$" { return :prompt }
  if (traceroute_heading(words) else mtr_heading(words)) is some(heading) { return :start(heading) }

  // With no heading, the file's first trace may start at any hop, and a later one at hop 1.
  match @position {
    :top => :start(none)
    :in_trace(_) if first == "1" and not @is_last_empty() => :start(none)
    :in_trace(_) => :more_hops
    // Many commands print just a number, and traceroute never does.
    :after_prompt if words.size == 1 => :other_output
    :after_prompt if first == "1" or @traces.is_empty() => :start(none)
    :after_prompt => :other_output
  }
}

fn Reader.start_trace(edit self, line_number: Int, heading: Heading) {
  @check_last_has_hops()
  named_destinations: List<Addr> = if heading.destination is some(own) {
    [own]
  } else {
    @destinations
  }

  @traces.push(Trace { named_destinations })
  @position = :in_trace(heading.format)
  @start_line = line_number
}

fn Reader.add_hops(edit self, line: Line) {
  :in_trace(format) = @position else panic("a trace has started")
  if is_stray_address(line) { fail Problem.stray_address }
  if line.may_be_cut_off { fail Problem.cut_off }

  edit trace = @traces[@traces.size - 1]
  match format {
    :traceroute => trace.add_traceroute_line(line.words)
    :mtr(columns) => trace.add_mtr_line(line.words, columns)
  }
}

// Whether the last trace has only its heading.
fn Reader.is_last_empty(self) -> Bool { @traces.last() is some(last) and last.hops.is_empty() }

fn Reader.check_last_has_hops(self) {
  if @is_last_empty() {
    fail BadTrace { line_number: @start_line, problem: :no_hops }
  }
}

// BSD and mtr indent a hop's further routers, so this is some other command's output.
fn is_stray_address(line: Line) -> Bool {
  line.words is [word] and line.text.starts_with(word) and parse_address(word) is not none
}

// Part of an address may be another address, so it's only known to be whole if something follows.
fn ends_in_address(text: Str) -> Bool {
  text.words().last() is some(word) and text.ends_with(word) and parse_address(word) is not none
}

// A hop's number is a packet's time to live, which is one byte.
const max_hop_number = 255

// A hop whose line is missing counts as silent, so that its neighbors don't look adjacent.
fn Trace.start_hop(edit self, number: Int) {
  if not @hops.size < number <= max_hop_number { fail Problem.bad_hop_number }
  while @hops.size < number { @hops.push([]) }
}

fn Trace.add_reply(edit self, reply: Reply) {
  edit replies = @hops[@hops.size - 1]
  if replies.is_empty() { @was_rejected = false }
  if edit replies.first_where(known => known.address == reply.address) is some(known) {
    if reply.time is some(time) { known.time = min(time, known.time else time) }
  } else {
    replies.push(reply)
  }
}

// Reads `host (address)` or `address` from the start of `words`, and says how many words it took.
fn parse_responder(words: [Str]) -> (Reply, Int)? {
  first = try words.first()
  if words.get(1) is some(second) and bracketed_address(second) is some(address) {
    host: Text? = if parse_address(first) is none { first } else { none }
    return (Reply { address, host }, 2)
  }

  (Reply { address: try parse_address(first) }, 1)
}

fn bracketed_address(word: Str) -> Addr? {
  parse_address(try (try word.strip_prefix("(")).strip_suffix(")"))
}

pub fn parse_address(word: Str) -> Addr? {
  (address, _zone) = try addr.parse_with_zone(word)
  address.unmapped()
}

pub fn parse_time(word: Str) -> RoundTrip? { RoundTrip.of(try Milliseconds.read(word)) }
