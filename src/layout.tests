import ./directory
import ./sketches { Samples, sample_survey, sketch_survey }

fn Box.overlaps(self, other: Box) -> Bool {
  @left <= other.right and other.left <= @right and @top <= other.bottom and other.top <= @bottom
}

fn Box.holds(self, other: Box) -> Bool {
  @left <= other.left and other.right <= @right and @top <= other.top and other.bottom <= @bottom
}

// What the sample table says, and none for a router that it doesn't list.
fn owner_of(title: Str) -> Str? {
  match title {
    "192.0.2.97" => "Access"
    "192.0.2.98" | "192.0.2.99" => "Bridge"
    "192.0.2.100" => "Detour"
    "192.0.2.122" => "Origin"
    else => none
  }
}

test "a router is in its owner's band and no other, and nothing hides it" (samples: Samples) {
  known = sample_survey(samples)
  faces = cards.describe(known)
  drawn = arrange(known, faces)
  page = Box { left: 0, top: 0, right: drawn.width, bottom: drawn.height }
  for node, box in drawn.cards {
    expect page.holds(box) and not drawn.cards[..node].any(other => other.overlaps(box))
    around = drawn.bands.filter(band => band.box.overlaps(box))
    if owner_of(faces[node].title.text) is some(owner) {
      expect around is [band] and band.owner == owner and band.box.holds(box)
    } else if faces[node].kind != :gap {
      expect around.is_empty()
    }
  }

  for at, band in drawn.bands {
    expect page.holds(band.box) and not drawn.bands[..at].any(other => other.box.overlaps(band.box))
  }
}

test "a link touches the cards at its ends, and passes clear of the rest" (samples: Samples) {
  known = sample_survey(samples)
  drawn = arrange(known, cards.describe(known))
  for number, link in known.network.links {
    half = link.routes.size * strand_pitch / 2
    touched = drawn.courses[number].flat_map(level => {
      bundle = Box {
        left: level.left,
        right: level.right,
        top: level.y - half,
        bottom: level.y + half,
      }

      List
        .filled_by(drawn.cards.size, node => node)
        .filter(node => drawn.cards[node].overlaps(bundle))
    })

    expect touched == [link.from, link.to]
  }
}

test "a band is wide enough for its owner's name" {
  var known = sketch_survey(["z"])
  name = "A Very Long Name For A Network"
  known.directory = directory.parse("address,owner\n192.0.2.0/24,{name}")
  band = arrange(known, cards.describe(known)).bands[0].box
  expect band.right - band.left > text_width(name, 12)
}
