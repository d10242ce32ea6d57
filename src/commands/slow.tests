// --slow, and what becomes of the locations that it leaves out.
import server/scenarios { run_command, write_file }
import ../main { with_tool }
import ../readings { Reading }
import ./samples {
  check_clears_nothing, cut_off_hops, draw_three, none_healthy, report, slow_hops, traceroute,
  write_trace,
}

test "a location that's cut off clears no link, though --slow doesn't name it" with scenarios {
  with_tool(() => check_clears_nothing(traceroute(cut_off_hops), "--slow a,b"))
}

test "if no trace arrived, one that --slow doesn't name is still healthy" with scenarios {
  with_tool(() => {
    svg = draw_three(traceroute(cut_off_hops), traceroute(cut_off_hops), "--slow a,b")
    expect svg.contains("2 slow, 1 healthy.") and Reading(svg).stretches.is_empty()
  })
}

test "a trace with no heading that loops or is rejected clears no link" with scenarios {
  looping: List<Text> = [
    "198.51.100.1  5 ms", "198.51.100.9  6 ms", "198.51.100.1  7 ms", "198.51.100.9  8 ms",
  ]
  rejected: List<Text> = ["198.51.100.1  5 ms", "198.51.100.9  6 ms !H"]
  with_tool(() => {
    for location in ["a", "b"] { write_trace(location, slow_hops) }
    write_file("c.txt", traceroute(looping, has_heading: false))
    write_file("d.txt", traceroute(rejected, has_heading: false))
    expect run_command("a.txt b.txt c.txt d.txt --slow a,b --text")
      == report(
        "Routes from 4 locations to 203.0.113.80",
        "4 traces: 2 slow, 2 unmeasured. {none_healthy}",
        stretches: [
          "1. 198.51.100.1 → 198.51.100.9 → 203.0.113.80, used by 2 of 2 slow locations: a, b",
        ],
      )
  })
}
