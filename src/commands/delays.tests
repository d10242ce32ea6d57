// --delays, which lists where the delay begins.
import server/scenarios { read_file, run_command }
import ../main { with_tool }
import ../readings { Reading }
import ./samples {
  europe, none_healthy, report, transit_delay, write_trace, write_transit_incident,
}

test "--delays names and tags the one leg whose added time lasts" with scenarios {
  with_tool(() => {
    write_transit_incident()
    expect run_command("{europe} --slow-over 100 --text --delays 30 -o out.svg")
      == report(
        "Routes from 3 locations to 203.0.113.80",
        "3 traces: 2 slow, 1 healthy.",
        stretches: ["1. fra → ams, used by 2 of 2 slow locations: krakow, warsaw"],
        delays: [transit_delay],
      )
    svg = read_file("out.svg") else panic("it was saved")
    expect svg.contains(">{transit_delay}<")

    seen = Reading(svg)
    [fra, ams] = ["fra", "ams"].map(
      title => seen.cards.first_where(card => card.title == title)?.area
        else panic("{title} is missing")
    ) else panic("there are two")
    expect seen.delay_tags is [tag]
      and tag.text == "+110 ms"
      and fra.right < tag.area.left
      and tag.area.right < ams.left
  })
}

test "times that don't last, and unmeasured traces, list no delay" with scenarios {
  with_tool(() => {
    write_trace("a", [
      "192.0.2.1  1 ms",
      "198.51.100.1  250 ms",
      "198.51.100.9  240 ms",
      "203.0.113.80  15 ms",
    ])
    write_trace("b", ["192.0.2.2  1 ms", "198.51.100.1  100 ms", "198.51.100.9  101 ms", "* * *"])
    expect run_command("a.txt b.txt --slow a --text --delays 20") == report(
      "Routes from 2 locations to 203.0.113.80",
      "2 traces: 1 slow, 1 unmeasured. {none_healthy}",
      delays: [],
    )
  })
}

// This is one of README.md's limits. The second hop may truly be 5 ms away.
test "a router that answers late just before a real delay takes part of the blame" with scenarios {
  with_tool(() => {
    write_trace("a", [
      "192.0.2.1  1 ms",
      "198.51.100.1  65 ms",
      "198.51.100.9  99 ms",
      "203.0.113.80  100 ms",
    ])
    expect run_command("a.txt --slow a --delays 30 --text")
      == report(
        "Routes from 1 location to 203.0.113.80",
        "1 trace: 1 slow. {none_healthy}",
        delays: [
          "192.0.2.1 → 198.51.100.1 adds 64 ms for a",
          "198.51.100.1 → 198.51.100.9 adds 34 ms for a",
        ],
      )
  })
}

test "if nothing arrived, the last timed hop is neither blamed nor compared" with scenarios {
  with_tool(() => {
    write_trace("a", [
      "192.0.2.1  1 ms",
      "198.51.100.1  61 ms",
      "198.51.100.9  300 ms",
      "* * *",
      "* * *",
    ])
    write_trace("b", ["192.0.2.1  1 ms", "198.51.100.1  3 ms", "198.51.100.9  4 ms", "* * *"])
    write_trace("c", ["192.0.2.1  1 ms", "198.51.100.1  200 ms", "* * *"])
    expect run_command("a.txt b.txt c.txt --slow a --text --delays 20")
      == report(
        "Routes from 3 locations, none of which arrived",
        "3 traces: 1 slow, 2 healthy.",
        delays: ["192.0.2.1 → 198.51.100.1 adds 60 ms for a (healthy: 2 ms)"],
      )
  })
}

test "gaps of different lengths are different legs, and healthy traces give a range to compare"
    with scenarios {
  with_tool(() => {
    write_trace("a", [
      "198.51.100.1  5 ms",
      "* * *",
      "* * *",
      "198.51.100.9  95 ms",
      "203.0.113.80  175 ms",
    ])
    write_trace("b", [
      "198.51.100.1  6 ms",
      "* * *",
      "198.51.100.9  106 ms",
      "203.0.113.80  187 ms",
    ])
    write_trace("c", ["198.51.100.17  4 ms", "198.51.100.9  8 ms", "203.0.113.80  87.5 ms"])
    write_trace("d", ["198.51.100.17  4 ms", "198.51.100.9  9 ms", "203.0.113.80  89 ms"])
    expect run_command("a.txt b.txt c.txt d.txt --slow a,b --text --delays 20")
      == report("Routes from 4 locations to 203.0.113.80", "4 traces: 2 slow, 2 healthy.", delays: [
        "198.51.100.9 → 203.0.113.80 adds 80 to 81 ms for a, b (healthy: 79.5 to 80 ms)",
        "198.51.100.1 → 1 silent hop → 198.51.100.9 adds 100 ms for b",
        "198.51.100.1 → 2 silent hops → 198.51.100.9 adds 90 ms for a",
      ])
  })
}

test "a leg has to add more than the limit, and differs from one with more routers at an end"
    with scenarios {
  with_tool(() => {
    write_trace("b", ["192.0.2.2  50 ms", "198.51.100.9  70 ms", "203.0.113.80  120 ms"])
    write_trace("a", [
      "192.0.2.1  2 ms",
      "198.51.100.9  90 ms  198.51.100.1  52 ms",
      "203.0.113.80  72.001 ms",
    ])
    expect run_command("b.txt a.txt --slow a,b --text --delays 20")
      == report(
        "Routes from 2 locations to 203.0.113.80",
        "2 traces: 2 slow. {none_healthy}",
        stretches: ["1. 198.51.100.9 → 203.0.113.80, used by 2 of 2 slow locations: a, b"],
        delays: [
          "192.0.2.1 → 198.51.100.1 or 198.51.100.9 adds 50 ms for a",
          "198.51.100.9 → 203.0.113.80 adds 50 ms for b",
          "b → 192.0.2.2 adds 50 ms for b",
          "198.51.100.1 or 198.51.100.9 → 203.0.113.80 adds 20.001 ms for a",
        ],
      )
  })
}

test "a stretch that forks is named by its ends, and its legs by all of their routers"
    with scenarios {
  with_tool(() => {
    for location in ["a", "b"] {
      write_trace(location, [
        "198.51.100.1  5 ms",
        "198.51.100.6  61 ms 198.51.100.5  60 ms",
        "198.51.100.9  130 ms",
        "203.0.113.80  140 ms",
      ])
    }

    write_trace("c", [
      "198.51.100.1  5 ms", "198.51.100.7  6 ms", "198.51.100.9  8 ms", "203.0.113.80  9 ms",
    ])
    expect run_command("a.txt b.txt c.txt --slow-over 100 --delays 30 --text")
      == report(
        "Routes from 3 locations to 203.0.113.80",
        "3 traces: 2 slow, 1 healthy.",
        stretches: [
          "1. Paths from 198.51.100.1 to 198.51.100.9, used by 2 of 2 slow locations: a, b",
        ],
        delays: [
          "198.51.100.5 or 198.51.100.6 → 198.51.100.9 adds 70 ms for a, b",
          "198.51.100.1 → 198.51.100.5 or 198.51.100.6 adds 55 ms for a, b",
        ],
      )
  })
}

test "--delays is read like --slow-over" with scenarios {
  (limit, exit_code) = each(("0", 0), ("2.125", 0), ("soon", 2), ("-1", 2), ("1.2345", 2))
  with_tool(() => {
    ran = run_command("warsaw.txt --text --delays {limit}")
    expect ran.exit_code == exit_code and ran.stdout.is_empty() == (exit_code != 0)
    expect ran.stderr.contains("--delays") == (exit_code != 0)
    expect run_command("warsaw.txt --slow-over {limit}").exit_code == exit_code
  })
}
