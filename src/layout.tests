import ./directory
import ./readings { Area }
import ./sketches { Samples, sample_survey, sketch_survey }

fn Box.area(self) -> Area {
  Area { left: @left, top: @top, right: @right, bottom: @bottom }
}

// diagram.tests only sees the whole page, which also has the heading and the findings.
test "every card and band is within the diagram's own width and height" (samples: Samples) {
  known = sample_survey(samples)
  drawn = arrange(known, cards.describe(known))
  whole = Area { left: 0, top: 0, right: drawn.width, bottom: drawn.height }
  for box in drawn.cards + drawn.bands.map(band => band.box) { expect whole.holds(box.area()) }
}

test "a link touches the cards at its ends, and passes clear of the rest" (samples: Samples) {
  known = sample_survey(samples)
  drawn = arrange(known, cards.describe(known))
  for number, link in known.network.links {
    half = link.routes.size * strand_pitch / 2
    touched = drawn.courses[number].flat_map(level => {
      bundle = Area {
        left: level.left,
        right: level.right,
        top: level.y - half,
        bottom: level.y + half,
      }

      List
        .filled_by(drawn.cards.size, node => node)
        .filter(node => drawn.cards[node].area().overlaps(bundle))
    })

    expect touched == [link.from, link.to]
  }
}

test "a band is wide enough for its owner's name" {
  var known = sketch_survey(["z"])
  name = "A Very Long Name For A Network"
  known.directory = directory.parse("address,owner\n192.0.2.0/24,{name}")
  band = arrange(known, cards.describe(known)).bands[0].box
  expect band.right - band.left > text_width(name, 12)
}
