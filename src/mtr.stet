// Reads the lines of `mtr --report`.
part of traces

// The report's date, or a row's label.
fn is_mtr_remark(word: Str) -> Bool { word is "Start:" | "[MPLS:" }

// Returns none unless the line is a heading, such as `HOST: edge Loss% Snt Best`.
fn mtr_heading(words: [Str]) -> Heading? {
  if words is not ["HOST:", _, ..] { return none }
  Heading { format: :mtr(words[2..].map(word => "{word}")) }
}

// Reads a row such as `3.|-- 192.0.2.1 0.0% 10 1.2 1.3 1.1 1.9 0.2`, or a further router below it.
fn Trace.add_mtr_line(edit self, words: [Str], columns: [Text]) {
  some(number) = words[0].trim_suffix("|--").strip_suffix(".")?.parse_digits(10) else {
    further = without_mtr_margin(words)
    (reply, word_count) = parse_responder(further) else fail Problem.unknown_line
    if @hops.is_empty() or word_count < further.size { fail Problem.unknown_line }

    // A row's figures cover all of its routers, so none of those below a silent row answered.
    first = @hops[@hops.size - 1].first() else return
    @add_reply(Reply { ..reply, time: first.time, is_row_time: true })
    return
  }

  @start_hop(number)
  row = without_mtr_margin(words[1..])
  if row is ["???", ..] and row[1..].size <= columns.size { return }
  (reply, word_count) = parse_responder(row) else fail Problem.bad_mtr_row
  cells = row[word_count..]
  if cells.size != columns.size { fail Problem.bad_mtr_row }
  var time: RoundTrip? = none
  if columns.find("Best") is some(best) {
    time = parse_time(cells[best]) else fail Problem.bad_mtr_row
  }

  if not is_total_loss(cells, columns) { @add_reply(Reply { ..reply, time, is_row_time: true }) }
}

// Whether a row says that no probe was answered. It may still show an address, and times of 0.0.
fn is_total_loss(cells: [Str], columns: [Text]) -> Bool {
  [loss, received, dropped, sent] = ["Loss%", "Rcv", "Drop", "Snt"].map(
    name => cells[try columns.find(name)].trim_suffix("%").to_float()
  ) else panic("there are four")
  loss == 100.0 or received == 0.0 or (dropped is not none and dropped == sent)
}

// Drops the tree that mtr draws before a router, and the AS number that -z adds.
fn without_mtr_margin(words: [Str]) -> [Str] {
  words[words.find_where(word => not is_mtr_margin(word)) else words.size..]
}

fn is_mtr_margin(word: Str) -> Bool {
  word is "|" | "|--" | "`|--" | "AS???" or word.strip_prefix("AS")?.parse_digits(10) is not none
}
