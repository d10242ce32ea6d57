// These tests run the real main on a simulated machine.
import random
import server/scenarios { CommandResult, check_all_or_nothing, read_file, run_command, write_file }
import ./commands/samples {
  check_clears_nothing, cut_off_hops, draw_three, europe, mtr_heading, none_healthy, none_slow,
  refusal, report, slow_hops, slow_link, slow_mtr_report, traceroute, transit_delay, world,
  write_trace, write_transit_incident,
}
import ./incidents { Incident }
import ./readings { Reading }
import ./timings

const warsaw: [u8] = embed "../example/warsaw.txt"
const prague: [u8] = embed "../example/prague.txt"
const madrid: [u8] = embed "../example/madrid.txt"
const networks: [u8] = embed "../example/networks.csv"

fn with_tool(scene: fn()) {
  files: List<(Str, [u8])> = [
    ("warsaw.txt", warsaw),
    ("prague.txt", prague),
    ("madrid.txt", madrid),
    ("old/warsaw.txt", warsaw),
    ("nets.csv", networks),
  ]
  scenarios.run(main, autostart: false, files: files, scene)
}

test "prints or saves the same picture, whatever the order of the files" with scenarios {
  with_tool(() => {
    printed = run_command("warsaw.txt prague.txt madrid.txt -n nets.csv --slow warsaw,prague")
    expect printed.exit_code == 0 and printed.stdout.starts_with("<svg ")
    expect printed.stdout.contains(">Northwind Transit<")
      and printed.stdout.contains("suspect shared")
    expect run_command("madrid.txt prague.txt warsaw.txt -n nets.csv --slow-over 99.5 -o out.svg")
      == CommandResult {}
    expect read_file("out.svg") == printed.stdout
  })
}

// Writes the incident's files, and returns its arguments with files and destinations shuffled.
fn write_incident(incident: Incident, seed: u32) -> Text {
  var arguments = incident.sites.map(site => "{site.name}.txt"), rng = random.new(seed)
  rng.shuffle(edit arguments)
  for name in incident.slow_names() { arguments.push("--slow {name}") }
  for name in incident.healthy_names() { arguments.push("--healthy {name}") }
  if incident.limit is some(limit) { arguments.push("--slow-over {limit}") }
  if incident.delay_limit is some(limit) { arguments.push("--delays {limit}") }

  var addresses = incident.destinations.map(host => host.address)
  rng.shuffle(edit addresses)
  for some_of in addresses.chunks(2) { arguments.push("--destination {some_of.join(",")}") }

  write_file("nets.csv", incidents.networks)
  for site in incident.sites { write_file("{site.name}.txt", site.file()) }
  "{arguments.join(" ")} -n nets.csv"
}

test "the command draws what the other tests look at, from files and destinations in any order" (
  seed: u32,
) with scenarios {
  incident = Incident(seed)
  with_tool(() => {
    expect run_command(write_incident(incident, seed))
      == CommandResult { stdout: picture.svg(incident.survey()) }
  })
}

test "the text and the picture give the same findings, from files in any order" (seed: u32)
    with scenarios {
  incident = incidents.timed(seed)
  svg = picture.svg(incident.survey())
  seen = Reading(svg)
  expect seen.delays == timings.lines(incident)

  stretches =
    seen.stretches.map(line => line.cut(' ')).map(((number, rest)) => "{number}. {rest else ""}")
  with_tool(() => {
    expect run_command("{write_incident(incident, seed)} --text -o out.svg")
      == report(seen.heading, seen.tally, stretches, seen.delays)
    expect read_file("out.svg") == svg
  })
}

test "files with the same name go by their paths" with scenarios {
  with_tool(() => {
    svg = run_command("warsaw.txt old/warsaw.txt madrid.txt --slow warsaw.txt").stdout
    expect svg.contains("warsaw.txt: slow")
      and svg.contains("old/warsaw.txt: healthy")
      and svg.contains("madrid: healthy")
  })
}

test "names can't add markup to the picture" with scenarios {
  with_tool(() => {
    write_file("a.txt", "1 <script>\u{1} (192.0.2.1) 1 ms\n2 192.0.2.2 2 ms")
    write_file("b.csv", "address,router,owner\n192.0.2.2,<script>,AT&T<script>")
    svg = run_command("a.txt -n b.csv").stdout
    expect svg.contains("AT&amp;T") and not svg.contains("<script") and not svg.contains("\u{1}")
  })
}

test "each mistake has a message and an exit code" with scenarios {
  with_tool(() => {
    expect run_command("nets.csv") == refusal(1, "nets.csv:1: this isn't a line of a trace")
    write_file("bad.csv", "address,owner\nnowhere,Us")
    expect run_command("warsaw.txt -n bad.csv")
      == refusal(1, "bad.csv:2: expected an address, or a network such as 192.0.2.0/24")
    expect run_command("x") == refusal(2, `"x": no such file or folder`)
    expect run_command("warsaw.txt warsaw.txt") == refusal(2, "two files are both named warsaw.txt")
    expect run_command("warsaw.txt -s wasraw")
      == refusal(2, `--slow names "wasraw", but the locations are warsaw`)
    expect run_command("warsaw.txt --healthy wasraw")
      == refusal(2, `--healthy names "wasraw", but the locations are warsaw`)
    expect run_command("warsaw.txt --healthy warsaw --slow warsaw")
      == refusal(2, `--slow and --healthy both name "warsaw"`)
    expect run_command("warsaw.txt -n nets.csv -o {each("./warsaw.txt", "nets.csv")}")
      == refusal(2, "--out is one of the inputs")
    expect run_command(each("", "warsaw.txt --slow-over -1")).exit_code == 2
    expect run_command("warsaw.txt -o missing/out.svg").exit_code == 3
  })
}

test "whatever fails, the picture is saved whole or not at all" with scenarios {
  with_tool(() => check_all_or_nothing("warsaw.txt -o out.svg"))
}

test "one file can't count as two locations" with scenarios {
  with_tool(() => {
    expect run_command("warsaw.txt madrid.txt ./warsaw.txt --slow-over 100")
      == refusal(2, "warsaw.txt and ./warsaw.txt are the same file")
  })
}

test "with --destination, a trace that was cut short clears no link" with scenarios {
  cut_short = traceroute(["198.51.100.1  5 ms", "198.51.100.9  90 ms"], has_heading: false)
  with_tool(() => check_clears_nothing(cut_short, "--slow-over 100 --destination 203.0.113.80"))
}

test "--destination takes only IP addresses" with scenarios {
  wrong = each("origin.example", "203.0.113.0/24", "203.0.113.80:443", "203.0.113", "")
  with_tool(() => {
    expect run_command("warsaw.txt --destination 203.0.113.80,{wrong}")
      == refusal(2, "--destination takes IP addresses, and \"{wrong}\" isn't one")
  })
}

test "a location that's cut off clears no link, though --slow doesn't name it" with scenarios {
  with_tool(() => check_clears_nothing(traceroute(cut_off_hops), "--slow a,b"))
}

test "if no trace arrived, one that --slow doesn't name is still healthy" with scenarios {
  with_tool(() => {
    svg = draw_three(traceroute(cut_off_hops), traceroute(cut_off_hops), "--slow a,b")
    expect svg.contains("2 slow, 1 healthy.") and Reading(svg).stretches.is_empty()
  })
}

test "a carrier's private hop doesn't hide a shared stretch" with scenarios {
  // Each trace passes a private address at its own end, and another in its carrier's network.
  carried: List<Text> = [
    "198.51.100.1 10 ms",
    "10.200.0.1 120 ms",
    "198.51.100.9 130 ms",
    "203.0.113.80 140 ms",
  ]
  healthy: List<Text> = ["10.200.0.1 5 ms", "198.51.100.9 30 ms", "203.0.113.80 40 ms"]
  with_tool(() => {
    write_trace("a", ["10.0.0.1 0.4 ms", "192.0.2.1 1 ms"] + carried)
    write_trace("b", ["10.0.0.1 0.4 ms", "192.0.2.2 1 ms"] + carried)
    write_trace("c", ["10.0.0.1 0.4 ms", "192.0.2.3 1 ms"] + healthy)
    expect run_command("a.txt b.txt c.txt --slow-over 100 -o out.svg") == CommandResult {}
    seen = Reading(read_file("out.svg") else panic("it was saved"))
    expect seen.stretches
      == ["1 198.51.100.1 → 10.200.0.1 → 198.51.100.9, used by 2 of 2 slow locations: a, b"]
    expect seen.cards.count(card => card.title == "10.0.0.1") == 3
    expect seen.cards.count(card => card.title == "10.200.0.1") == 2
  })
}

test "a misspelled column is refused, and a column of remarks isn't" with scenarios {
  with_tool(() => {
    write_file("a.txt", traceroute(slow_hops, has_heading: false))
    write_file("t.csv", "address,routers,owner\n198.51.100.1,fra,Transit\n")
    expect run_command("a.txt --networks t.csv")
      == refusal(1, `t.csv:1: expected the heading address,router,owner, but found "routers"`)

    write_file("t.csv", "address,router,owner,note\n198.51.100.1,fra,Transit,new card in May\n")
    seen = Reading(run_command("a.txt --networks t.csv").stdout)
    card = seen.cards.first_where(card => card.title == "fra") else panic("fra is missing")
    expect seen.bands is [band] and band.owner == "Transit" and band.area.holds(card.area)
  })
}

test "an mtr row that lost every probe isn't an answer in 0 ms" with scenarios {
  lost = """
    {mtr_heading}  1.|-- 198.51.100.1  0.0% 10 5.0 5.0 5.0 5.0 0.0
      2.|-- 198.51.100.9  0.0% 10 150.0 150.0 150.0 150.0 0.0
      3.|-- 203.0.113.80 100.0 10 0.0 0.0 0.0 0.0 0.0
    """
  with_tool(() => check_clears_nothing(lost, "--slow-over 100"))
}

test "--text prints the findings, and with --out the picture is saved too" with scenarios {
  with_tool(() => {
    write_transit_incident()
    arguments = "{europe} --slow-over 100"
    expect run_command("{arguments} --text{each("", " -o out.svg")}") == CommandResult {
      stdout: """
        Routes from 3 locations to 203.0.113.80
        3 traces: 2 slow, 1 healthy.

        Stretches that slow locations have in common
        1. fra → ams, used by 2 of 2 slow locations: krakow, warsaw

        """,
    }

    expect run_command("{arguments} --text -o saved.svg").exit_code == 0
    expect read_file("saved.svg") == run_command(arguments).stdout
  })
}

test "a run that fails prints no findings" with scenarios {
  (options, exit_code) = each(("-o missing/out.svg", 3), ("-o warsaw.txt", 2), ("nets.csv", 1))
  with_tool(() => {
    failed = run_command("warsaw.txt --text --delays 20 {options}")
    expect failed.exit_code == exit_code and failed.stdout == ""
  })
}

test "names can't add lines or escape codes to the text" with scenarios {
  with_tool(() => {
    write_file("a.txt", "1 192.0.2.1 1 ms")
    write_file("b.csv", "address,router\n192.0.2.1,\"one\ntwo\u{1b}[2J\"")
    expect run_command("a.txt -n b.csv --text") == report(
      "Routes from 1 location to one\u{fffd}two\u{fffd}[2J",
      "1 trace: 1 healthy. {none_slow}",
    )
  })
}

test "--delays names and tags the one leg whose added time lasts" with scenarios {
  with_tool(() => {
    write_transit_incident()
    expect run_command("{europe} --slow-over 100 --text --delays 30 -o out.svg")
      == report(
        "Routes from 3 locations to 203.0.113.80",
        "3 traces: 2 slow, 1 healthy.",
        stretches: ["1. fra → ams, used by 2 of 2 slow locations: krakow, warsaw"],
        delays: [transit_delay],
      )
    svg = read_file("out.svg") else panic("it was saved")
    expect svg.contains(">{transit_delay}<")

    seen = Reading(svg)
    [fra, ams] = ["fra", "ams"].map(
      title => seen.cards.first_where(card => card.title == title)?.area
        else panic("{title} is missing")
    ) else panic("there are two")
    expect seen.delay_tags is [tag]
      and tag.text == "+110 ms"
      and fra.right < tag.area.left
      and tag.area.right < ams.left
  })
}

test "gaps of different lengths are different legs, and healthy traces give a range to compare"
    with scenarios {
  with_tool(() => {
    write_trace("a", [
      "198.51.100.1  5 ms",
      "* * *",
      "* * *",
      "198.51.100.9  95 ms",
      "203.0.113.80  175 ms",
    ])
    write_trace("b", [
      "198.51.100.1  6 ms",
      "* * *",
      "198.51.100.9  106 ms",
      "203.0.113.80  187 ms",
    ])
    write_trace("c", ["198.51.100.17  4 ms", "198.51.100.9  8 ms", "203.0.113.80  87.5 ms"])
    write_trace("d", ["198.51.100.17  4 ms", "198.51.100.9  9 ms", "203.0.113.80  89 ms"])
    expect run_command("a.txt b.txt c.txt d.txt --slow a,b --text --delays 20")
      == report("Routes from 4 locations to 203.0.113.80", "4 traces: 2 slow, 2 healthy.", delays: [
        "198.51.100.9 → 203.0.113.80 adds 80 to 81 ms for a, b (healthy: 79.5 to 80 ms)",
        "198.51.100.1 → 1 silent hop → 198.51.100.9 adds 100 ms for b",
        "198.51.100.1 → 2 silent hops → 198.51.100.9 adds 90 ms for a",
      ])
  })
}

test "a leg has to add more than the limit, and differs from one with more routers at an end"
    with scenarios {
  with_tool(() => {
    write_trace("b", ["192.0.2.2  50 ms", "198.51.100.9  70 ms", "203.0.113.80  120 ms"])
    write_trace("a", [
      "192.0.2.1  2 ms",
      "198.51.100.9  90 ms  198.51.100.1  52 ms",
      "203.0.113.80  72.001 ms",
    ])
    expect run_command("b.txt a.txt --slow a,b --text --delays 20")
      == report(
        "Routes from 2 locations to 203.0.113.80",
        "2 traces: 2 slow. {none_healthy}",
        stretches: ["1. 198.51.100.9 → 203.0.113.80, used by 2 of 2 slow locations: a, b"],
        delays: [
          "192.0.2.1 → 198.51.100.1 or 198.51.100.9 adds 50 ms for a",
          "198.51.100.9 → 203.0.113.80 adds 50 ms for b",
          "b → 192.0.2.2 adds 50 ms for b",
          "198.51.100.1 or 198.51.100.9 → 203.0.113.80 adds 20.001 ms for a",
        ],
      )
  })
}

test "if nothing arrived, the last timed hop is neither blamed nor compared" with scenarios {
  with_tool(() => {
    write_trace("a", [
      "192.0.2.1  1 ms",
      "198.51.100.1  61 ms",
      "198.51.100.9  300 ms",
      "* * *",
      "* * *",
    ])
    write_trace("b", ["192.0.2.1  1 ms", "198.51.100.1  3 ms", "198.51.100.9  4 ms", "* * *"])
    write_trace("c", ["192.0.2.1  1 ms", "198.51.100.1  200 ms", "* * *"])
    expect run_command("a.txt b.txt c.txt --slow a --text --delays 20")
      == report(
        "Routes from 3 locations, none of which arrived",
        "3 traces: 1 slow, 2 healthy.",
        delays: ["192.0.2.1 → 198.51.100.1 adds 60 ms for a (healthy: 2 ms)"],
      )
  })
}

test "times that don't last, and unmeasured traces, list no delay" with scenarios {
  with_tool(() => {
    write_trace("a", [
      "192.0.2.1  1 ms",
      "198.51.100.1  250 ms",
      "198.51.100.9  240 ms",
      "203.0.113.80  15 ms",
    ])
    write_trace("b", ["192.0.2.2  1 ms", "198.51.100.1  100 ms", "198.51.100.9  101 ms", "* * *"])
    expect run_command("a.txt b.txt --slow a --text --delays 20") == report(
      "Routes from 2 locations to 203.0.113.80",
      "2 traces: 1 slow, 1 unmeasured. {none_healthy}",
      delays: [],
    )
  })
}

test "--delays is read like --slow-over" with scenarios {
  (limit, exit_code) = each(("0", 0), ("2.125", 0), ("soon", 2), ("-1", 2), ("1.2345", 2))
  with_tool(() => {
    ran = run_command("warsaw.txt --text --delays {limit}")
    expect ran.exit_code == exit_code and ran.stdout.is_empty() == (exit_code != 0)
    expect ran.stderr.contains("--delays") == (exit_code != 0)
    expect run_command("warsaw.txt --slow-over {limit}").exit_code == exit_code
  })
}

const report_options = "--slow-over 100 --text --delays 30"

test "with --healthy, distant locations show their real times and accuse no link" with scenarios {
  with_tool(() => {
    write_transit_incident()
    expect run_command("{world} {report_options} --healthy sydney,perth -o out.svg")
      == report(
        "Routes from 5 locations to 203.0.113.80",
        "5 traces: 2 slow, 3 healthy.",
        stretches: ["1. fra → ams, used by 2 of 2 slow locations: krakow, warsaw"],
        delays: [transit_delay],
      )

    seen = Reading(read_file("out.svg") else panic("it was saved"))
    for (name, detail) in [("sydney", "healthy, 170 ms"), ("perth", "healthy, 215 ms")] {
      card = seen.cards.first_where(card => card.title == name) else panic("{name} is missing")
      expect card.kind == "healthy_location" and card.detail == detail
      trace = seen.traces.first_where(trace => trace.tooltip == "{name}: {detail}")
        else panic("{name} has no line")
      expect trace.links().size == 4 and not trace.links().any(link => seen.highlights.has(link))
    }
  })
}

test "a location that --healthy names gives the others a range to compare" with scenarios {
  with_tool(() => {
    write_transit_incident()
    expect run_command("{world} {report_options} --healthy sydney")
      == report(
        "Routes from 5 locations to 203.0.113.80",
        "5 traces: 3 slow, 2 healthy.",
        stretches: ["1. fra → ams, used by 2 of 3 slow locations: krakow, warsaw"],
        delays: [
          transit_delay,
          "syd (Transit) → lax (Transit) adds 151 ms for perth (healthy: 150 ms)",
        ],
      )
  })
}

test "--healthy may be repeated, and may name a location twice" with scenarios {
  with_tool(() => {
    write_transit_incident()
    expect run_command("{world} {report_options} --healthy warsaw --healthy warsaw,dublin")
      == report(
        "Routes from 5 locations to 203.0.113.80",
        "5 traces: 3 slow, 2 healthy.",
        stretches: ["1. syd → lax → 203.0.113.80, used by 2 of 3 slow locations: perth, sydney"],
        delays: [
          "syd (Transit) → lax (Transit) adds 150 to 151 ms for perth, sydney",
          "fra (Transit) → ams (Transit) adds 110 ms for krakow (healthy: 112.5 ms)",
        ],
      )
  })
}

test "--healthy covers each of a location's traces, and goes with --slow" with scenarios {
  with_tool(() => {
    write_transit_incident()
    first = read_file("sydney.txt") else panic("it was written")
    second = traceroute([
      "192.0.2.4 1 ms",
      "198.51.100.33 2 ms",
      "198.51.100.41 80 ms",
      "203.0.113.80 98 ms",
    ])
    write_file("sydney.txt", first + second)
    files = "sydney.txt perth.txt dublin.txt -n t.csv"
    expect run_command("{files} {report_options} --slow dublin --healthy sydney")
      == report("Routes from 3 locations to 203.0.113.80", "4 traces: 2 slow, 2 healthy.", delays: [
        "syd (Transit) → lax (Transit) adds 151 ms for perth (healthy: 78 to 150 ms)",
      ])
  })
}

test "--healthy needs neither --slow nor --slow-over" with scenarios {
  with_tool(() => {
    write_transit_incident()
    expect run_command("sydney.txt perth.txt --healthy perth --text")
      == report("Routes from 2 locations to 203.0.113.80", "2 traces: 2 healthy. {none_slow}")
  })
}

test "if --healthy names an unknown or a slow location, nothing is printed or saved"
    with scenarios {
  (options, message) = each(
    (
      "--slow-over 100 --healthy perth,sidney",
      `--healthy names "sidney", but the locations are sydney, perth`,
    ),
    ("--healthy perth,", `--healthy names "", but the locations are sydney, perth`),
    ("--slow perth --healthy sydney,perth", `--slow and --healthy both name "perth"`),
  )
  output = each("", " --text", " -o out.svg")
  with_tool(() => {
    write_transit_incident()
    expect run_command("sydney.txt perth.txt {options}{output}") == refusal(2, message)
    expect read_file("out.svg") is none
  })
}

test "a location that's cut off clears no link, though --healthy names it" with scenarios {
  options = each("--slow a,b", "--slow-over 100")
  with_tool(() => check_clears_nothing(traceroute(cut_off_hops), "{options} --healthy c"))
}

test "a trace that --healthy names needs no time from its destination" with scenarios {
  untimed = traceroute(slow_link + ["203.0.113.80"], has_heading: false)
  with_tool(() => {
    check_clears_nothing(untimed, "--slow-over 100")
    slow = traceroute(slow_hops, has_heading: false)
    svg = draw_three(slow, untimed, "--slow-over 100 --healthy c")
    expect svg.contains(">healthy, not timed<") and Reading(svg).stretches.is_empty()
  })
}

test "another command's output, or half an address, is refused and not read as a router"
    with scenarios {
  (c, message) = each(
    (
      "{traceroute(cut_off_hops)}\n$ dig +short origin.example\n203.0.113.80\n",
      "c.txt:8: this line follows a prompt, and doesn't begin a trace",
    ),
    ("{slow_mtr_report}192.0.2.77\n", "c.txt:5: an address alone on a line has to be indented"),
    (
      "{traceroute(slow_link)} 3  203.0.113.8",
      "c.txt:4: the file ends in an address with no newline, so it may be cut off",
    ),
  )
  output = each("", " --text", " --text -o out.svg")
  with_tool(() => {
    for location in ["a", "b"] {
      write_trace(location, slow_link + ["* * *", "203.0.113.80  151 ms"])
    }

    write_file("c.txt", c)
    expect run_command("a.txt b.txt c.txt --slow a,b --delays 0{output}") == refusal(1, message)
    expect read_file("out.svg") is none
  })
}

const timed_options = "--destination 203.0.113.80 --slow-over 100 --delays 30 --text"

test "prompts between traces, and indented lines for further routers, are read" with scenarios {
  with_tool(() => {
    write_file(
      "a.txt",
      """
        $ traceroute origin.example
        {traceroute(slow_link)}    198.51.100.5  152 ms
         3  203.0.113.80  151 ms

        $ traceroute origin.example
        {traceroute(slow_hops, has_heading: false)}$

        """,
    )
    write_trace("b", slow_hops)
    write_file(
      "c.txt",
      """
        {mtr_heading}  1.|-- 198.51.100.1  0.0% 10 5.0 5.0 5.0 5.0 0.0
          2.|-- 198.51.100.6  0.0% 10 6.0 6.0 6.0 6.0 0.0
          3.|-- 203.0.113.81  0.0% 10 7.0 7.0 7.0 7.0 0.0
                203.0.113.80

        """,
    )
    write_file("t.csv", "address,router\n203.0.113.80,origin\n203.0.113.81,origin\n")
    expect run_command("a.txt b.txt c.txt -n t.csv {timed_options}")
      == report(
        "Routes from 3 locations to origin",
        "4 traces: 3 slow, 1 healthy.",
        stretches: ["1. 198.51.100.1 → 198.51.100.9 → origin, used by 2 of 2 slow locations: a, b"],
        delays: [
          "198.51.100.1 → 198.51.100.9 adds 145 ms for a, b",
          "198.51.100.1 → 198.51.100.5 or 198.51.100.9 adds 145 ms for a",
        ],
      )
  })
}

test "a transit router's time in an mtr row isn't the destination's, in either order"
    with scenarios {
  (first, further) = each(("203.0.113.80", "198.51.100.6"), ("198.51.100.6", "203.0.113.80"))
  with_tool(() => {
    for name in ["a.txt", "b.txt"] { write_file(name, slow_mtr_report) }
    write_file(
      "c.txt",
      """
        {mtr_heading}  1.|-- 198.51.100.1   0.0%   10    5.0    5.0    5.0    5.0    0.0
          2.|-- 198.51.100.9   0.0%   10  150.0  135.6    6.0  150.0   45.5
                198.51.100.5
          3.|-- {first}   0.0%   10  151.0  136.6    7.0  151.0   45.5
                {further}

        """,
    )
    expect run_command("a.txt b.txt c.txt {timed_options} -o out.svg")
      == report(
        "Routes from 3 locations to 203.0.113.80",
        "3 traces: 2 slow, 1 unmeasured. {none_healthy}",
        stretches: [
          "1. 198.51.100.1 → 198.51.100.9 → 203.0.113.80, used by 2 of 2 slow locations: a, b",
        ],
        delays: ["198.51.100.1 → 198.51.100.9 adds 145 ms for a, b"],
      )

    svg = read_file("out.svg") else panic("it was saved")
    expect svg.contains(">unmeasured, not timed<") and svg.contains("198.51.100.1, 5 ms")
    expect not svg.contains(" 6 ms") and not svg.contains(" 7 ms")
  })
}

test "two locations' gateways that both answer as 192.0.0.8 aren't one router" with scenarios {
  with_tool(() => {
    for location in ["a", "b"] {
      write_trace(location, ["192.0.0.8  1 ms", "198.51.100.1  140 ms", "203.0.113.80  141 ms"])
    }

    write_file("t.csv", "address,owner\n192.0.0.0/8,Access\n")
    expect run_command("a.txt b.txt -n t.csv --slow-over 100 --delays 30 --text")
      == report(
        "Routes from 2 locations to 203.0.113.80",
        "2 traces: 2 slow. {none_healthy}",
        stretches: ["1. 198.51.100.1 → 203.0.113.80, used by 2 of 2 slow locations: a, b"],
        delays: [
          "192.0.0.8 → 198.51.100.1 adds 139 ms for a",
          "192.0.0.8 → 198.51.100.1 adds 139 ms for b",
        ],
      )
  })
}

test "an option that takes one value is refused if it's repeated, in either spelling"
    with scenarios {
  (name, short, one, other) = each(
    ("--networks", "-n", "aliases.csv", "owners.csv"),
    ("--out", "-o", "one.svg", "other.svg"),
    ("--slow-over", "--slow-over", "100", "200"),
    ("--delays", "--delays", "30", "40"),
  )
  first = each("{name} {one}", "{short} {one}")
  second = each("{name} {other}", "{short} {other}", "{name}={one}")
  with_tool(() => {
    write_file("aliases.csv", "address,router\n198.51.100.1,fra\n198.51.100.2,fra\n")
    write_file("owners.csv", "address,owner\n198.51.100.0/24,Transit\n")
    ran = run_command("{first} warsaw.txt prague.txt --text {second}")
    expect ran.exit_code == 2 and ran.stdout == ""
    expect ran.stderr.starts_with("pathmerge: {name} was given twice")
    expect read_file("one.svg") is none and read_file("other.svg") is none
  })
}

test "the options that add up may be repeated, and so may --text" with scenarios {
  with_tool(() => {
    write_transit_incident()
    once = "--slow krakow,warsaw --healthy sydney,perth --destination 192.0.2.8,192.0.2.9 --text"
    twice = "-s krakow --slow warsaw --healthy sydney --healthy perth --text --text"
    ran = run_command("{world} {twice} --destination 192.0.2.8 --destination 192.0.2.9")
    expect ran.exit_code == 0 and ran == run_command("{world} {once}")
  })
}

const haifa = "חיפה"
const eilat = "אילת"

test "--text has just the characters of a right-to-left name" with scenarios {
  with_tool(() => {
    for location in ["a", "b"] { write_trace(location, slow_hops) }
    write_file("t.csv", "address,router\n198.51.100.1,{haifa}\n198.51.100.9,{eilat}\n")
    expect run_command("a.txt b.txt -n t.csv --slow a,b --delays 30 --text -o out.svg")
      == report(
        "Routes from 2 locations to 203.0.113.80",
        "2 traces: 2 slow. {none_healthy}",
        stretches: ["1. {haifa} → {eilat} → 203.0.113.80, used by 2 of 2 slow locations: a, b"],
        delays: ["{haifa} → {eilat} adds 145 ms for a, b"],
      )
  })
}
