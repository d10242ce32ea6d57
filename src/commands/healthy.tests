// --healthy, which exempts a location from the time limit.
import server/scenarios { read_file, run_command, write_file }
import ../main { with_tool }
import ../readings { Reading }
import ./samples {
  check_clears_nothing, cut_off_hops, draw_three, none_slow, refusal, report, slow_hops, slow_link,
  traceroute, transit_delay, world, write_transit_incident,
}

const report_options = "--slow-over 100 --text --delays 30"

test "with --healthy, distant locations show their real times and accuse no link" with scenarios {
  with_tool(() => {
    write_transit_incident()
    expect run_command("{world} {report_options} --healthy sydney,perth -o out.svg")
      == report(
        "Routes from 5 locations to 203.0.113.80",
        "5 traces: 2 slow, 3 healthy.",
        stretches: ["1. fra → ams, used by 2 of 2 slow locations: krakow, warsaw"],
        delays: [transit_delay],
      )

    seen = Reading(read_file("out.svg") else panic("it was saved"))
    for (name, detail) in [("sydney", "healthy, 170 ms"), ("perth", "healthy, 215 ms")] {
      card = seen.cards.first_where(card => card.title == name) else panic("{name} is missing")
      expect card.kind == "healthy_location" and card.detail == detail
      trace = seen.traces.first_where(trace => trace.tooltip == "{name}: {detail}")
        else panic("{name} has no line")
      expect trace.links().size == 4 and not trace.links().any(link => seen.highlights.has(link))
    }
  })
}

test "a location that --healthy names gives the others a range to compare" with scenarios {
  with_tool(() => {
    write_transit_incident()
    expect run_command("{world} {report_options} --healthy sydney")
      == report(
        "Routes from 5 locations to 203.0.113.80",
        "5 traces: 3 slow, 2 healthy.",
        stretches: ["1. fra → ams, used by 2 of 3 slow locations: krakow, warsaw"],
        delays: [
          transit_delay,
          "syd (Transit) → lax (Transit) adds 151 ms for perth (healthy: 150 ms)",
        ],
      )
  })
}

test "--healthy may be repeated, and may name a location twice" with scenarios {
  with_tool(() => {
    write_transit_incident()
    expect run_command("{world} {report_options} --healthy warsaw --healthy warsaw,dublin")
      == report(
        "Routes from 5 locations to 203.0.113.80",
        "5 traces: 3 slow, 2 healthy.",
        stretches: ["1. syd → lax → 203.0.113.80, used by 2 of 3 slow locations: perth, sydney"],
        delays: [
          "syd (Transit) → lax (Transit) adds 150 to 151 ms for perth, sydney",
          "fra (Transit) → ams (Transit) adds 110 ms for krakow (healthy: 112.5 ms)",
        ],
      )
  })
}

test "--healthy covers each of a location's traces, and goes with --slow" with scenarios {
  with_tool(() => {
    write_transit_incident()
    first = read_file("sydney.txt") else panic("it was written")
    second = traceroute([
      "192.0.2.4 1 ms",
      "198.51.100.33 2 ms",
      "198.51.100.41 80 ms",
      "203.0.113.80 98 ms",
    ])
    write_file("sydney.txt", first + second)
    files = "sydney.txt perth.txt dublin.txt -n t.csv"
    expect run_command("{files} {report_options} --slow dublin --healthy sydney")
      == report("Routes from 3 locations to 203.0.113.80", "4 traces: 2 slow, 2 healthy.", delays: [
        "syd (Transit) → lax (Transit) adds 151 ms for perth (healthy: 78 to 150 ms)",
      ])
  })
}

test "--healthy needs neither --slow nor --slow-over" with scenarios {
  with_tool(() => {
    write_transit_incident()
    expect run_command("sydney.txt perth.txt --healthy perth --text")
      == report("Routes from 2 locations to 203.0.113.80", "2 traces: 2 healthy. {none_slow}")
  })
}

test "a location that's cut off clears no link, though --healthy names it" with scenarios {
  options = each("--slow a,b", "--slow-over 100")
  with_tool(() => check_clears_nothing(traceroute(cut_off_hops), "{options} --healthy c"))
}

test "a trace that --healthy names needs no time from its destination" with scenarios {
  untimed = traceroute(slow_link + ["203.0.113.80"], has_heading: false)
  with_tool(() => {
    check_clears_nothing(untimed, "--slow-over 100")
    slow = traceroute(slow_hops, has_heading: false)
    svg = draw_three(slow, untimed, "--slow-over 100 --healthy c")
    expect svg.contains(">healthy, not timed<") and Reading(svg).stretches.is_empty()
  })
}

test "if --healthy names an unknown or a slow location, nothing is printed or saved"
    with scenarios {
  (options, message) = each(
    (
      "--slow-over 100 --healthy perth,sidney",
      `--healthy names "sidney", but the locations are sydney, perth`,
    ),
    ("--healthy perth,", `--healthy names "", but the locations are sydney, perth`),
    ("--slow perth --healthy sydney,perth", `--slow and --healthy both name "perth"`),
  )
  output = each("", " --text", " -o out.svg")
  with_tool(() => {
    write_transit_incident()
    expect run_command("sydney.txt perth.txt {options}{output}") == refusal(2, message)
    expect read_file("out.svg") is none
  })
}
