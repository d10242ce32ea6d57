// --slow, and what becomes of the locations that it leaves out.
import server/scenarios
import ../main { with_tool }
import ../readings { Reading }
import ./samples { check_clears_nothing, cut_off_hops, draw_three, traceroute }

test "a location that's cut off clears no link, though --slow doesn't name it" with scenarios {
  with_tool(() => check_clears_nothing(traceroute(cut_off_hops), "--slow a,b"))
}

test "if no trace arrived, one that --slow doesn't name is still healthy" with scenarios {
  with_tool(() => {
    svg = draw_three(traceroute(cut_off_hops), traceroute(cut_off_hops), "--slow a,b")
    expect svg.contains("2 slow, 1 healthy.") and Reading(svg).stretches.is_empty()
  })
}
