// Reads the lines of Linux's and BSD's traceroute.
part of traces

fn is_traceroute_warning(word: Str) -> Bool { word is "traceroute:" | "traceroute6:" }

// Returns none unless the line is a heading, such as `traceroute to a.example (192.0.2.1), …`.
fn traceroute_heading(words: [Str]) -> Heading? {
  ["traceroute" | "traceroute6", "to", _, address, ..] = words else return none
  destination = bracketed_address(address.trim_suffix(",")) else fail Problem.bad_heading
  Heading { format: :traceroute, destination }
}

fn Trace.add_traceroute_line(edit self, words: [Str]) {
  if words[0].parse_digits(10) is some(number) {
    @start_hop(number)
    @add_probes(words[1..])
  } else if not @hops.is_empty()
      and (words[0].starts_with("[AS") or parse_responder(words) is not none) {
    // BSD gives each further router of a hop its own line, with any AS number first.
    @add_probes(words)
  } else {
    fail Problem.unknown_line
  }
}

// Reads words such as `a.example (192.0.2.1) 1.2 ms * 192.0.2.2 1.4 ms !H` into the last hop.
fn Trace.add_probes(edit self, words: [Str]) {
  var at = 0, responder: Reply? = none
  while at < words.size {
    if parse_responder(words[at..]) is some((reply, word_count)) {
      @add_reply(reply)
      responder = reply
      at += word_count
    } else if words[at..] is [number, "ms", ..] {
      reply = responder else fail Problem.bad_probe
      @add_reply(Reply { ..reply, time: parse_time(number) else fail Problem.bad_probe })
      at += 2
    } else {
      if words[at].starts_with("!") {
        // BSD's bare ! only means that the reply's own time to live was low.
        if words[at] != "!" { @was_rejected = true }
      } else if words[at] != "*" and not is_annotation(words[at]) {
        fail Problem.bad_probe
      }

      at += 1
    }
  }
}

// AS numbers, MPLS labels and path MTUs.
fn is_annotation(word: Str) -> Bool {
  word.starts_with("[") or word.starts_with("<MPLS:") or word.starts_with("F=")
}
