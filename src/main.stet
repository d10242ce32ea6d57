// The command: reads the traces and the table, and prints or saves the picture or its findings.
import addr { Addr }
import cli
import io
import system
import ./directory { Directory }
import ./picture
import ./summary
import ./survey { Location, Survey }
import ./suspects { Criteria }
import ./traces { Milliseconds }

// Merges saved route traces into one SVG diagram. Each FILE holds the output of traceroute or of
// mtr --report from one location, and is named after it, as in warsaw.txt.
data Options {
  files: Files,
  networks: cli.File?,       // a CSV table with the columns address, router and owner
  destinations: List<Text>,  // where traces went if they don't say, with commas between them
  slow: List<Text>,          // the slow locations, with commas between them
  healthy: List<Text>,       // locations that are never slow, with commas between them
  slow_over: Limit?,         // a trace is slow if its destination took longer than this to answer
  delays: Limit?,            // list where a slow trace loses more than this between two answers
  text: Bool,                // print the findings as text instead of the picture
  out: cli.File?,            // save the picture here instead of printing it
}

type Files = List<cli.File> where not it.is_empty()
type Limit = Milliseconds where it >= 0, "can't be negative"

Options is cli.Cli {
  files as "FILE",
  networks as "-n --networks CSV",
  destinations as "--destination ADDRESSES",
  slow as "-s --slow NAMES",
  healthy as "--healthy NAMES",
  slow_over as "--slow-over MS",
  delays as "--delays MS",
  out as "-o --out SVG"
}

table Trouble | exit_code: u8 {
  bad_content | 1
  bad_usage   | 2
  unreadable  | 2
  unwritable  | 3
}

data Failure { trouble: Trouble, message: Text }

fn main() -> u8 {
  options = cli.read<Options>("pathmerge", reject_repeats: true) catch e { return cli.report(e) }
  run(options) catch failure {
    return io.report(
      failure.trouble.exit_code,
      "pathmerge: {system.unquoted_line(failure.message)}",
    )
  }

  0
}

fn run(options: Options) {
  destinations = parse_destinations(options.destinations)
  listed = if options.networks is some(file) { read_directory(file) } else { Directory() }
  locations = read_locations(options.files, destinations)
  criteria = parse_criteria(options, locations)
  known = Survey(locations, listed, criteria, options.delays)

  // The picture comes first, so that a run that can't save it prints no findings.
  if not options.text or options.out is not none { write_picture(options, picture.svg(known)) }
  if options.text { print_findings(summary.report(known)) }
}

fn read_text(file: cli.File) -> Text {
  io.read_text(file.path()) catch e { fail Failure { trouble: :unreadable, message: "{e}" } }
}

fn read_directory(file: cli.File) -> Directory {
  text = read_text(file)
  directory.parse(text) catch e {
    fail Failure { trouble: :bad_content, message: "{file.text()}:{e.line_number}: {e.message}" }
  }
}

fn read_locations(files: [cli.File], destinations: [Addr]) -> List<Location> {
  var stems = Map<Text, Int>(), names = Set<Text>(), locations = List<Location>()
  for file in files { stems.increment(stem(file.text())) }

  for file in files {
    // Files such as before/ams.txt and during/ams.txt go by their whole paths.
    name = if stems.get(stem(file.text())) == 1 { stem(file.text()) } else { file.text() }
    if not names.add(name) {
      fail Failure { trouble: :bad_usage, message: "two files are both named {name}" }
    }

    text = read_text(file)
    found = traces.parse(text, destinations) catch e {
      fail Failure {
        trouble: :bad_content,
        message: "{file.text()}:{e.line_number}: {e.problem.message}",
      }
    }

    locations.push(Location { name, traces: found })
  }

  check_all_differ(files)
  locations
}

// A file that's named in two ways would look like two locations that share all of their links.
fn check_all_differ(files: [cli.File]) {
  var paths = Map<(Int, Int), Text>()
  for file in files {
    stat = io.stat(file.path()) catch e { fail Failure { trouble: :unreadable, message: "{e}" } }
    found = stat
      else fail Failure { trouble: :unreadable, message: "{file.text()} has been removed" }
    if paths.put((found.device, found.inode), file.text()) is some(earlier) {
      fail Failure { trouble: :bad_usage, message: "{earlier} and {file.text()} are the same file" }
    }
  }
}

// A file's name, without its folder or its extension.
fn stem(path: Str) -> Str {
  name = path.cut_last('/').1 else path
  (before, _) = name.cut_last('.')
  if before.is_empty() { name } else { before }
}

fn split_at_commas(arguments: [Text]) -> List<Text> {
  arguments.flat_map(argument => argument.split(',').map(item => "{item}"))
}

fn parse_destinations(arguments: [Text]) -> List<Addr> {
  split_at_commas(arguments).map(word => {
    traces.parse_address(word) else fail Failure {
      trouble: :bad_usage,
      message: "--destination takes IP addresses, and \"{word}\" isn't one",
    }
  })
}

fn parse_criteria(options: Options, locations: [Location]) -> Criteria {
  slow_locations = location_names("--slow", options.slow, locations)
  healthy_locations = location_names("--healthy", options.healthy, locations)
  if healthy_locations.first_where(name => slow_locations.has(name)) is some(name) {
    fail Failure { trouble: :bad_usage, message: "--slow and --healthy both name \"{name}\"" }
  }

  Criteria { slow_locations, healthy_locations, limit: options.slow_over }
}

// A mistyped name is refused, since its location would be misjudged, and clear or accuse the wrong
// links.
fn location_names(option: Str, arguments: [Text], locations: [Location]) -> List<Text> {
  names = split_at_commas(arguments)
  if names.first_where(name => not locations.any(location => location.name == name))
      is some(unknown) {
    known = locations.map(location => location.name[..]).join(", ")
    fail Failure {
      trouble: :bad_usage,
      message: "{option} names \"{unknown}\", but the locations are {known}",
    }
  }

  names
}

fn write_picture(options: Options, svg: Str) {
  if options.out is some(out) and is_input(options, out) {
    fail Failure { trouble: :bad_usage, message: "--out is one of the inputs" }
  }

  io.save_or_print(options.out?.path(), add => add(svg)) catch e {
    fail Failure { trouble: :unwritable, message: "{e}" }
  }
}

fn print_findings(report: Str) {
  io.write_stdout(report) catch e { fail Failure { trouble: :unwritable, message: "{e}" } }
}

fn is_input(options: Options, out: cli.File) -> Bool {
  var inputs: List<cli.File> = options.files
  if options.networks is some(file) { inputs.push(file) }
  inputs.any(input => io.is_same_file(input.path(), out.path())) catch e {
    fail Failure { trouble: :unwritable, message: "{e}" }
  }
}
