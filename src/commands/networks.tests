// --networks, and the private addresses that it leaves unlisted.
import server/scenarios { CommandResult, read_file, run_command, write_file }
import ../main { with_tool }
import ../readings { Reading }
import ./samples { none_healthy, refusal, report, slow_hops, traceroute, write_trace }

test "a misspelled column is refused, and a column of remarks isn't" with scenarios {
  with_tool(() => {
    write_file("a.txt", traceroute(slow_hops, has_heading: false))
    write_file("t.csv", "address,routers,owner\n198.51.100.1,fra,Transit\n")
    expect run_command("a.txt --networks t.csv")
      == refusal(1, `t.csv:1: expected the heading address,router,owner, but found "routers"`)

    write_file("t.csv", "address,router,owner,note\n198.51.100.1,fra,Transit,new card in May\n")
    seen = Reading(run_command("a.txt --networks t.csv").stdout)
    card = seen.cards.first_where(card => card.title == "fra") else panic("fra is missing")
    expect seen.bands is [band] and band.owner == "Transit" and band.area.holds(card.area)
  })
}

test "a table that gives a router two owners is refused" with scenarios {
  with_tool(() => {
    write_trace("a", slow_hops)
    write_file("t.csv", "address,router,owner\n198.51.100.1,fra,Transit\n198.51.100.2,fra,Access\n")
    expect run_command("a.txt -n t.csv --text")
      == refusal(1, "t.csv:3: fra is listed with both Transit and Access")
  })
}

test "a carrier's private hop doesn't hide a shared stretch" with scenarios {
  // Each trace passes a private address at its own end, and another in its carrier's network.
  carried: List<Text> = [
    "198.51.100.1 10 ms",
    "10.200.0.1 120 ms",
    "198.51.100.9 130 ms",
    "203.0.113.80 140 ms",
  ]
  healthy: List<Text> = ["10.200.0.1 5 ms", "198.51.100.9 30 ms", "203.0.113.80 40 ms"]
  with_tool(() => {
    write_trace("a", ["10.0.0.1 0.4 ms", "192.0.2.1 1 ms"] + carried)
    write_trace("b", ["10.0.0.1 0.4 ms", "192.0.2.2 1 ms"] + carried)
    write_trace("c", ["10.0.0.1 0.4 ms", "192.0.2.3 1 ms"] + healthy)
    expect run_command("a.txt b.txt c.txt --slow-over 100 -o out.svg") == CommandResult {}
    seen = Reading(read_file("out.svg") else panic("it was saved"))
    expect seen.stretches
      == ["1 198.51.100.1 → 10.200.0.1 → 198.51.100.9, used by 2 of 2 slow locations: a, b"]
    expect seen.cards.count(card => card.title == "10.0.0.1") == 3
    expect seen.cards.count(card => card.title == "10.200.0.1") == 2
  })
}

test "two locations' gateways that both answer as 192.0.0.8 aren't one router" with scenarios {
  with_tool(() => {
    for location in ["a", "b"] {
      write_trace(location, ["192.0.0.8  1 ms", "198.51.100.1  140 ms", "203.0.113.80  141 ms"])
    }

    write_file("t.csv", "address,owner\n192.0.0.0/8,Access\n")
    expect run_command("a.txt b.txt -n t.csv --slow-over 100 --delays 30 --text")
      == report(
        "Routes from 2 locations to 203.0.113.80",
        "2 traces: 2 slow. {none_healthy}",
        stretches: ["1. 198.51.100.1 → 203.0.113.80, used by 2 of 2 slow locations: a, b"],
        delays: [
          "192.0.0.8 → 198.51.100.1 adds 139 ms for a",
          "192.0.0.8 → 198.51.100.1 adds 139 ms for b",
        ],
      )
  })
}
