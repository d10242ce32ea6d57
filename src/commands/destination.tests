// --destination, which says where the traces that have no heading went.
import server/scenarios { read_file, run_command, write_file }
import ../main { with_tool }
import ./samples {
  check_clears_nothing, mtr_heading, none_healthy, refusal, report, slow_mtr_report, traceroute,
}

test "--destination takes only IP addresses" with scenarios {
  wrong = each("origin.example", "203.0.113.0/24", "203.0.113.80:443", "203.0.113", "")
  with_tool(() => {
    expect run_command("warsaw.txt --destination 203.0.113.80,{wrong}")
      == refusal(2, "--destination takes IP addresses, and \"{wrong}\" isn't one")
  })
}

test "with --destination, a trace that was cut short clears no link" with scenarios {
  cut_short = traceroute(["198.51.100.1  5 ms", "198.51.100.9  90 ms"], has_heading: false)
  with_tool(() => check_clears_nothing(cut_short, "--slow-over 100 --destination 203.0.113.80"))
}

test "a transit router's time in an mtr row isn't the destination's, in either order"
    with scenarios {
  (first, further) = each(("203.0.113.80", "198.51.100.6"), ("198.51.100.6", "203.0.113.80"))
  options = "--destination 203.0.113.80 --slow-over 100 --delays 30 --text"
  with_tool(() => {
    for name in ["a.txt", "b.txt"] { write_file(name, slow_mtr_report) }
    write_file(
      "c.txt",
      """
        {mtr_heading}  1.|-- 198.51.100.1   0.0%   10    5.0    5.0    5.0    5.0    0.0
          2.|-- 198.51.100.9   0.0%   10  150.0  135.6    6.0  150.0   45.5
                198.51.100.5
          3.|-- {first}   0.0%   10  151.0  136.6    7.0  151.0   45.5
                {further}

        """,
    )
    expect run_command("a.txt b.txt c.txt {options} -o out.svg")
      == report(
        "Routes from 3 locations to 203.0.113.80",
        "3 traces: 2 slow, 1 unmeasured. {none_healthy}",
        stretches: [
          "1. 198.51.100.1 → 198.51.100.9 → 203.0.113.80, used by 2 of 2 slow locations: a, b",
        ],
        delays: ["198.51.100.1 → 198.51.100.9 adds 145 ms for a, b"],
      )

    svg = read_file("out.svg") else panic("it was saved")
    expect svg.contains(">unmeasured, not timed<") and svg.contains("198.51.100.1, 5 ms")
    expect not svg.contains(" 6 ms") and not svg.contains(" 7 ms")
  })
}
