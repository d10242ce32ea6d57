// These tests run the real main on a simulated machine. Those of a single option are in commands/.
import random
import server/scenarios { CommandResult, check_all_or_nothing, read_file, run_command, write_file }
import ./commands/samples { refusal, report, world, write_transit_incident }
import ./incidents { Incident }
import ./readings { Reading }
import ./timings

const warsaw: [u8] = embed "../example/warsaw.txt"
const prague: [u8] = embed "../example/prague.txt"
const madrid: [u8] = embed "../example/madrid.txt"
const networks: [u8] = embed "../example/networks.csv"

pub fn with_tool(scene: fn()) {
  files: List<(Str, [u8])> = [
    ("warsaw.txt", warsaw),
    ("prague.txt", prague),
    ("madrid.txt", madrid),
    ("old/warsaw.txt", warsaw),
    ("nets.csv", networks),
  ]
  scenarios.run(main, autostart: false, files: files, scene)
}

test "prints or saves the same picture, whatever the order of the files" with scenarios {
  with_tool(() => {
    printed = run_command("warsaw.txt prague.txt madrid.txt -n nets.csv --slow warsaw,prague")
    expect printed.exit_code == 0 and printed.stdout.starts_with("<svg ")
    expect printed.stdout.contains(">Northwind Transit<")
      and printed.stdout.contains("suspect shared")
    expect run_command("madrid.txt prague.txt warsaw.txt -n nets.csv --slow-over 99.5 -o out.svg")
      == CommandResult {}
    expect read_file("out.svg") == printed.stdout
  })
}

// Writes the incident's files, and returns its arguments with files and destinations shuffled.
fn write_incident(incident: Incident, seed: u32) -> Text {
  var arguments = incident.sites.map(site => "{site.name}.txt"), rng = random.new(seed)
  rng.shuffle(edit arguments)
  for name in incident.slow_names() { arguments.push("--slow {name}") }
  for name in incident.healthy_names() { arguments.push("--healthy {name}") }
  if incident.limit is some(limit) { arguments.push("--slow-over {limit}") }
  if incident.delay_limit is some(limit) { arguments.push("--delays {limit}") }

  var addresses = incident.destinations.map(host => host.address)
  rng.shuffle(edit addresses)
  for some_of in addresses.chunks(2) { arguments.push("--destination {some_of.join(",")}") }

  write_file("nets.csv", incidents.networks)
  for site in incident.sites { write_file("{site.name}.txt", site.file()) }
  "{arguments.join(" ")} -n nets.csv"
}

test "the command draws what the other tests look at, from files and destinations in any order" (
  seed: u32,
) with scenarios {
  incident = Incident(seed)
  with_tool(() => {
    expect run_command(write_incident(incident, seed))
      == CommandResult { stdout: picture.svg(incident.survey()) }
  })
}

test "the text and the picture give the same findings, from files in any order" (seed: u32)
    with scenarios {
  incident = incidents.timed(seed)
  svg = picture.svg(incident.survey())
  seen = Reading(svg)
  expect seen.delays == timings.lines(incident)

  stretches =
    seen.stretches.map(line => line.cut(' ')).map(((number, rest)) => "{number}. {rest else ""}")
  with_tool(() => {
    expect run_command("{write_incident(incident, seed)} --text -o out.svg")
      == report(seen.heading, seen.tally, stretches, seen.delays)
    expect read_file("out.svg") == svg
  })
}

test "names can't add markup to the picture" with scenarios {
  with_tool(() => {
    write_file("a.txt", "1 <script>\u{1} (192.0.2.1) 1 ms\n2 192.0.2.2 2 ms")
    write_file("b.csv", "address,router,owner\n192.0.2.2,<script>,AT&T<script>")
    svg = run_command("a.txt -n b.csv").stdout
    expect svg.contains("AT&amp;T") and not svg.contains("<script") and not svg.contains("\u{1}")
  })
}

test "whatever fails, the picture is saved whole or not at all" with scenarios {
  with_tool(() => check_all_or_nothing("warsaw.txt -o out.svg"))
}

test "each mistake has a message and an exit code" with scenarios {
  with_tool(() => {
    expect run_command("nets.csv") == refusal(1, "nets.csv:1: this isn't a line of a trace")
    write_file("bad.csv", "address,owner\nnowhere,Us")
    expect run_command("warsaw.txt -n bad.csv")
      == refusal(1, "bad.csv:2: expected an address, or a network such as 192.0.2.0/24")
    expect run_command("x") == refusal(2, `"x": no such file or folder`)
    expect run_command("warsaw.txt warsaw.txt") == refusal(2, "two files are both named warsaw.txt")
    expect run_command("warsaw.txt -s wasraw")
      == refusal(2, `--slow names "wasraw", but the locations are warsaw`)
    expect run_command("warsaw.txt --healthy wasraw")
      == refusal(2, `--healthy names "wasraw", but the locations are warsaw`)
    expect run_command("warsaw.txt --healthy warsaw --slow warsaw")
      == refusal(2, `--slow and --healthy both name "warsaw"`)
    expect run_command("warsaw.txt -n nets.csv -o {each("./warsaw.txt", "nets.csv")}")
      == refusal(2, "--out is one of the inputs")
    expect run_command(each("", "warsaw.txt --slow-over -1")).exit_code == 2
    expect run_command("warsaw.txt -o missing/out.svg").exit_code == 3
  })
}

test "an option that takes one value is refused if it's repeated, in either spelling"
    with scenarios {
  (name, short, one, other) = each(
    ("--networks", "-n", "aliases.csv", "owners.csv"),
    ("--out", "-o", "one.svg", "other.svg"),
    ("--slow-over", "--slow-over", "100", "200"),
    ("--delays", "--delays", "30", "40"),
  )
  first = each("{name} {one}", "{short} {one}")
  second = each("{name} {other}", "{short} {other}", "{name}={one}")
  with_tool(() => {
    write_file("aliases.csv", "address,router\n198.51.100.1,fra\n198.51.100.2,fra\n")
    write_file("owners.csv", "address,owner\n198.51.100.0/24,Transit\n")
    ran = run_command("{first} warsaw.txt prague.txt --text {second}")
    expect ran.exit_code == 2 and ran.stdout == ""
    expect ran.stderr.starts_with("pathmerge: {name} was given twice")
    expect read_file("one.svg") is none and read_file("other.svg") is none
  })
}

test "the options that add up may be repeated, and so may --text" with scenarios {
  with_tool(() => {
    write_transit_incident()
    once = "--slow krakow,warsaw --healthy sydney,perth --destination 192.0.2.8,192.0.2.9 --text"
    twice = "-s krakow --slow warsaw --healthy sydney --healthy perth --text --text"
    ran = run_command("{world} {twice} --destination 192.0.2.8 --destination 192.0.2.9")
    expect ran.exit_code == 0 and ran == run_command("{world} {once}")
  })
}
