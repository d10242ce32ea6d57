// The files of traces: what their locations are called, and which of their lines count.
import server/scenarios { read_file, run_command, write_file }
import ../main { with_tool }
import ./samples {
  none_healthy, check_clears_nothing, cut_off_hops, mtr_heading, refusal, report, slow_hops,
  slow_link, slow_mtr_report, traceroute, write_trace,
}

test "files with the same name go by their paths" with scenarios {
  with_tool(() => {
    svg = run_command("warsaw.txt old/warsaw.txt madrid.txt --slow warsaw.txt").stdout
    expect svg.contains("warsaw.txt: slow")
      and svg.contains("old/warsaw.txt: healthy")
      and svg.contains("madrid: healthy")
  })
}

test "only files that share a name go by their paths, and mtr's columns may be in any order"
    with scenarios {
  with_tool(() => {
    write_trace("before/ams", ["198.51.100.1  5 ms", "198.51.100.5  8 ms", "203.0.113.80  9 ms"])
    write_trace("during/ams", slow_hops)
    write_file(
      "during/fra.txt",
      """
        Start: 2027-01-08T10:00:00+0000
        HOST: edge                        Best Loss%  Avg
          1. AS64500  198.51.100.1         4.0  0.0%  9.0
          2. AS64500  198.51.100.9       160.5 10.0% 170.0
            [MPLS: Lbl 24001 TC 0 S 1 TTL 1]
          3. AS???    o.example (203.0.113.80) 162.0  0.0% 175.0

        """,
    )
    files = "during/fra.txt during/ams.txt before/ams.txt"
    expect run_command("{files} --slow-over 100 --delays 30 --text")
      == report(
        "Routes from 3 locations to 203.0.113.80",
        "3 traces: 2 slow, 1 healthy.",
        stretches: [
          "1. 198.51.100.1 → 198.51.100.9 → 203.0.113.80, used by 2 of 2 slow locations: during/ams.txt, fra",
        ],
        delays: ["198.51.100.1 → 198.51.100.9 adds 145 to 156.5 ms for during/ams.txt, fra"],
      )
  })
}

test "one file can't count as two locations" with scenarios {
  with_tool(() => {
    expect run_command("warsaw.txt madrid.txt ./warsaw.txt --slow-over 100")
      == refusal(2, "warsaw.txt and ./warsaw.txt are the same file")
    write_trace("a", slow_hops)
    expect run_command("a.txt ./a.txt --slow-over 100 --text")
      == refusal(2, "a.txt and ./a.txt are the same file")
  })
}

test "an address is one router however it's spelled" with scenarios {
  with_tool(() => {
    write_file(
      "a.txt",
      """
        traceroute6 to origin.example (2001:db8::80) from 2001:db8:a::2, 64 hops max
         1  fe80::1%eth0  1 ms
         2  2001:DB8:0:0:0:0:0:1  5 ms
         3  ::ffff:198.51.100.9  150 ms
         4  2001:db8::80  151 ms

        """,
    )
    hops: List<Text> = [
      "fe80::1  1 ms",
      "2001:db8::1  5 ms",
      "198.51.100.9  150 ms",
      "2001:db8::80  151 ms",
    ]
    write_file("b.txt", traceroute(hops, has_heading: false))
    expect run_command("a.txt b.txt --slow-over 100 --text")
      == report(
        "Routes from 2 locations to 2001:db8::80",
        "2 traces: 2 slow. {none_healthy}",
        stretches: [
          "1. 2001:db8::1 → 198.51.100.9 → 2001:db8::80, used by 2 of 2 slow locations: a, b",
        ],
      )
  })
}

test "prompts between traces, and indented lines for further routers, are read" with scenarios {
  options = "--destination 203.0.113.80 --slow-over 100 --delays 30 --text"
  with_tool(() => {
    write_file(
      "a.txt",
      """
        $ traceroute origin.example
        {traceroute(slow_link)}    198.51.100.5  152 ms
         3  203.0.113.80  151 ms

        $ traceroute origin.example
        {traceroute(slow_hops, has_heading: false)}$

        """,
    )
    write_trace("b", slow_hops)
    write_file(
      "c.txt",
      """
        {mtr_heading}  1.|-- 198.51.100.1  0.0% 10 5.0 5.0 5.0 5.0 0.0
          2.|-- 198.51.100.6  0.0% 10 6.0 6.0 6.0 6.0 0.0
          3.|-- 203.0.113.81  0.0% 10 7.0 7.0 7.0 7.0 0.0
                203.0.113.80

        """,
    )
    write_file("t.csv", "address,router\n203.0.113.80,origin\n203.0.113.81,origin\n")
    expect run_command("a.txt b.txt c.txt -n t.csv {options}")
      == report(
        "Routes from 3 locations to origin",
        "4 traces: 3 slow, 1 healthy.",
        stretches: ["1. 198.51.100.1 → 198.51.100.9 → origin, used by 2 of 2 slow locations: a, b"],
        delays: [
          "198.51.100.1 → 198.51.100.9 adds 145 ms for a, b",
          "198.51.100.1 → 198.51.100.5 or 198.51.100.9 adds 145 ms for a",
        ],
      )
  })
}

test "another command's output, or half an address, is refused and not read as a router"
    with scenarios {
  (c, message) = each(
    (
      "{traceroute(cut_off_hops)}\n$ dig +short origin.example\n203.0.113.80\n",
      "c.txt:8: this line follows a prompt, and doesn't begin a trace",
    ),
    ("{slow_mtr_report}192.0.2.77\n", "c.txt:5: an address alone on a line has to be indented"),
    (
      "{traceroute(slow_link)} 3  203.0.113.8",
      "c.txt:4: the file ends in an address with no newline, so it may be cut off",
    ),
  )
  output = each("", " --text", " --text -o out.svg")
  with_tool(() => {
    for location in ["a", "b"] {
      write_trace(location, slow_link + ["* * *", "203.0.113.80  151 ms"])
    }

    write_file("c.txt", c)
    expect run_command("a.txt b.txt c.txt --slow a,b --delays 0{output}") == refusal(1, message)
    expect read_file("out.svg") is none
  })
}

test "a 1 that another command printed doesn't begin a trace" with scenarios {
  with_tool(() => {
    write_file("a.txt", "{traceroute(slow_hops)}$ echo $?\n1\n")
    expect run_command("a.txt --text")
      == refusal(1, "a.txt:6: this line follows a prompt, and doesn't begin a trace")
  })
}

test "an mtr row that lost every probe isn't an answer in 0 ms" with scenarios {
  lost = """
    {mtr_heading}  1.|-- 198.51.100.1  0.0% 10 5.0 5.0 5.0 5.0 0.0
      2.|-- 198.51.100.9  0.0% 10 150.0 150.0 150.0 150.0 0.0
      3.|-- 203.0.113.80 100.0 10 0.0 0.0 0.0 0.0 0.0
    """
  with_tool(() => check_clears_nothing(lost, "--slow-over 100"))
}
