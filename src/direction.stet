// Keeps right-to-left names from reordering the sentences of the picture. A viewer turns a run of
// such names around, along with the arrows and figures among them, unless each is in what Unicode
// calls an isolate: a pair of invisible marks, between which the text has its own direction.
import unicode/wrapping

const isolate_start = "\u{2068}"
const isolate_end = "\u{2069}"

// Stands in for an isolated name's spaces, since such a name has no control characters of its own.
const glue = '\u{0}'

// Returns the name in an isolate, or as it is if it can't affect its neighbors.
pub fn isolate(name: Str) -> Text {
  if not name.chars.any(affects_direction) { return name }

  // Nothing in the name may end its isolate early, or leave it open.
  var inside = "", depth = 0
  for c in name.chars {
    if depth + nesting(c) < 0 { continue }
    depth += nesting(c)
    inside.push_char(if may_break_line(c) { ' ' } else { c })
  }

  "{isolate_start}{inside}{isolate_end.repeat(depth + 1)}"
}

// The blocks that Unicode keeps for right-to-left scripts, and the marks that set a direction.
fn affects_direction(c: Char) -> Bool {
  match c {
    '\u{590}'..='\u{8ff}' | '\u{fb1d}'..='\u{fdff}' | '\u{fe70}'..='\u{fefe}' => true
    '\u{10800}'..='\u{10fff}' | '\u{1e800}'..='\u{1efff}' => true
    '\u{200f}' | '\u{202a}'..='\u{202e}' | '\u{2066}'..='\u{2069}' => true
    else => false
  }
}

fn may_break_line(c: Char) -> Bool { c is '\u{0}'..='\u{1f}' | '\u{85}' | '\u{2028}' | '\u{2029}' }

// 1 for a mark that starts an isolate, and -1 for one that ends it.
fn nesting(c: Char) -> Int {
  match c {
    '\u{2066}'..='\u{2068}' => 1
    '\u{2069}' => -1
    else => 0
  }
}

// Wraps text at its spaces, except those in an isolate, which would end with its line.
pub fn wrap(text: Str, max_width: F64, measure: fn(Str) -> F64) -> List<Text> {
  glued = replace_isolated(text, ' ', glue)
  wrapping
    .at_spaces(glued, max_width, word => measure(replace_isolated(word, glue, ' ')))
    .map(line => replace_isolated(line, glue, ' '))
}

fn replace_isolated(text: Str, from: Char, to: Char) -> Text {
  var replaced = "", depth = 0
  for c in text.chars {
    depth += nesting(c)
    replaced.push_char(if depth > 0 and c == from { to } else { c })
  }

  replaced
}
