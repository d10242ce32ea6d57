import ./cards
import ./sketches { Samples, sample_survey, sketch_survey }
import ./survey { Survey }

fn strands_of(known: Survey) -> List<Strand> {
  thread(known.network, layout.arrange(known, cards.describe(known)))
}

fn Stroke.start(self) -> Dot { Dot { x: @course[0].left, y: @course[0].y } }

fn Stroke.end(self) -> Dot {
  Dot { x: @course[@course.size - 1].right, y: @course[@course.size - 1].y }
}

fn count_of(style: Style, sketch: Str) -> Int {
  strands_of(sketch_survey([sketch]))[0].strokes.count(stroke => stroke.style == style)
}

test "a gap is silent on the way in, across its card and on the way out" {
  expect count_of(:silent, "a * * z") == 3 and count_of(:silent, "a z") == 0
}

test "a link is only possible if both of its hops had several routers" {
  expect count_of(:possible, "a b|c z") == 0 and count_of(:possible, "a b|c d|e z") == 4
}

test "a strand is unbroken, and shares no joint with another" (samples: Samples) {
  var taken = Set<Dot>()
  for strand in strands_of(sample_survey(samples)) {
    ends = Set.of(strand.strokes.map(stroke => stroke.end()))
    expect strand.strokes.all(
      stroke => stroke.start() == strand.dots[0] or ends.has(stroke.start())
    )

    joints = Set.of(strand.strokes.map(stroke => stroke.start()))
      .union(ends)
      .difference(Set.of(strand.dots))
    expect not taken.has_any(joints)
    taken.add_all(joints)
  }
}
