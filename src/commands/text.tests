// --text, which prints the findings.
import server/scenarios { CommandResult, read_file, run_command, write_file }
import ../main { with_tool }
import ./samples {
  europe, none_healthy, none_slow, report, slow_hops, write_trace, write_transit_incident,
}

test "--text prints the findings, and with --out the picture is saved too" with scenarios {
  with_tool(() => {
    write_transit_incident()
    arguments = "{europe} --slow-over 100"
    expect run_command("{arguments} --text{each("", " -o out.svg")}") == CommandResult {
      stdout: """
        Routes from 3 locations to 203.0.113.80
        3 traces: 2 slow, 1 healthy.

        Stretches that slow locations have in common
        1. fra → ams, used by 2 of 2 slow locations: krakow, warsaw

        """,
    }

    expect run_command("{arguments} --text -o saved.svg").exit_code == 0
    expect read_file("saved.svg") == run_command(arguments).stdout
  })
}

test "a run that fails prints no findings" with scenarios {
  (options, exit_code) = each(("-o missing/out.svg", 3), ("-o warsaw.txt", 2), ("nets.csv", 1))
  with_tool(() => {
    failed = run_command("warsaw.txt --text --delays 20 {options}")
    expect failed.exit_code == exit_code and failed.stdout == ""
  })
}

test "names can't add lines or escape codes to the text" with scenarios {
  with_tool(() => {
    write_file("a.txt", "1 192.0.2.1 1 ms")
    write_file("b.csv", "address,router\n192.0.2.1,\"one\ntwo\u{1b}[2J\"")
    expect run_command("a.txt -n b.csv --text") == report(
      "Routes from 1 location to one\u{fffd}two\u{fffd}[2J",
      "1 trace: 1 healthy. {none_slow}",
    )
  })
}

const haifa = "חיפה"
const eilat = "אילת"

test "--text has just the characters of a right-to-left name" with scenarios {
  with_tool(() => {
    for location in ["a", "b"] { write_trace(location, slow_hops) }
    write_file("t.csv", "address,router\n198.51.100.1,{haifa}\n198.51.100.9,{eilat}\n")
    expect run_command("a.txt b.txt -n t.csv --slow a,b --delays 30 --text -o out.svg")
      == report(
        "Routes from 2 locations to 203.0.113.80",
        "2 traces: 2 slow. {none_healthy}",
        stretches: ["1. {haifa} → {eilat} → 203.0.113.80, used by 2 of 2 slow locations: a, b"],
        delays: ["{haifa} → {eilat} adds 145 ms for a, b"],
      )
  })
}
