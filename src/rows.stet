// Gives each track a height on the page, near the tracks that it's joined to but clear of all.
import ./network { Network }
import ./tracks { Tracks }

// How far something reaches from its own y, in pixels.
pub data Extent { above: Int = 0, below: Int = 0 }

pub fn Extent.cover(edit self, other: Extent) {
  @above = max(@above, other.above)
  @below = max(@below, other.below)
}

pub data Rows {
  of_track: List<Int>,
  // The top and the bottom of each group. The highest top is at 0.
  of_group: List<(Int, Int)>,
}

// There's room at the top of a band for its owner's name.
const band_padding = Extent { above: 32, below: 12 }
const spacing = 14
const rounds = 120

// A link inside a band pulls harder than one that leaves it, which keeps the band compact.
const pull_inside_band = 6

data Pull { toward: Int, strands: Int }

// `order` has the tracks from top to bottom, and `extents` has the room that each one needs.
pub fn place(
  merged: Network,
  laid: Tracks,
  band_count: Int,
  order: [Int],
  extents: [Extent],
) -> Rows {
  pulls = find_pulls(merged, laid)
  groups = order.group_by(track => laid.all[track].group)
  var ys = List.filled(laid.all.size, 0), of_group = List.filled(laid.groups.size, (0, 0))
  for _ in 0..rounds {
    for group, members in groups {
      if members.size == 1 { continue }
      slots = members.map(track => Slot {
        first_column: laid.all[track].first_column,
        last_column: laid.all[track].last_column,
        extent: extents[track],
        wanted: ys[track] + drift([track], pulls, ys, other => if laid.all[other].group == group {
          pull_inside_band
        } else {
          1
        }),
      })

      for at, y in stack(slots) { ys[members[at]] = y }
    }

    // Each group then moves as one piece, whose own y is its top.
    slots = groups.map((group, members) => {
      (top, bottom) =
        bounds(members, ys, extents, if group < band_count { band_padding } else { Extent {} })
      of_group[group] = (top, bottom)
      Slot {
        first_column: laid.groups[group].first_column,
        last_column: laid.groups[group].last_column,
        extent: Extent { below: bottom - top },
        wanted: top
          + drift(members, pulls, ys, other => if laid.all[other].group == group { 0 } else { 1 }),
      }
    })

    tops = stack(slots)
    highest = tops.min() else 0
    for at, group in groups.keys() {
      (top, bottom) = of_group[group]
      shift = tops[at] - highest - top
      of_group[group] = (top + shift, bottom + shift)
      for track in laid.groups[group].tracks { ys[track] += shift }
    }
  }

  Rows { of_track: ys, of_group }
}

fn find_pulls(merged: Network, laid: Tracks) -> List<List<Pull>> {
  var pulls = List.filled(laid.all.size, List<Pull>())
  for link, via in laid.of_link {
    strands = merged.links[link].routes.size
    for at in 1..via.size {
      if via[at - 1] == via[at] { continue }
      pulls[via[at - 1]].push(Pull { toward: via[at], strands })
      pulls[via[at]].push(Pull { toward: via[at - 1], strands })
    }
  }

  pulls
}

// How far some tracks would move together. It's only half of the way to their neighbors, since
// those are moving too.
fn drift(members: [Int], pulls: [List<Pull>], ys: [Int], strength: fn(Int) -> Int) -> Int {
  var total = 0, total_weight = 0
  for track in members {
    for pull in pulls[track] {
      weight = pull.strands * strength(pull.toward)
      total += weight * (ys[pull.toward] - ys[track])
      total_weight += weight
    }
  }

  if total_weight == 0 { 0 } else { (total + total_weight).floor_div(2 * total_weight) }
}

fn bounds(members: [Int], ys: [Int], extents: [Extent], padding: Extent) -> (Int, Int) {
  top = members.map(track => ys[track] - extents[track].above).min()
    else panic("a group has a track")
  bottom =
    members.map(track => ys[track] + extents[track].below).max() else panic("a group has a track")
  (top - padding.above, bottom + padding.below)
}

data Slot { first_column: Int, last_column: Int, extent: Extent, wanted: Int }

// Returns a y for each slot, near the one that it wants, and below the earlier slots in its
// columns. Pushing the slots down makes room, and so does pushing them up, so the average of the
// two does.
fn stack(slots: [Slot]) -> List<Int> {
  upside_down = slots.reversed().map(slot => Slot {
    ..slot,
    extent: Extent { above: slot.extent.below, below: slot.extent.above },
    wanted: -slot.wanted,
  })

  lowered = push_down(slots)
  raised = push_down(upside_down).reversed()
  List.filled_by(slots.size, at => (lowered[at] - raised[at]).floor_div(2))
}

fn push_down(slots: [Slot]) -> List<Int> {
  left = slots.map(slot => slot.first_column).min() else return []
  right = slots.map(slot => slot.last_column).max() else return []
  var free_from = List<Int?>.filled(right - left + 1, none), ys = List<Int>()
  for slot in slots {
    var y = slot.wanted
    for column in slot.first_column..=slot.last_column {
      if free_from[column - left] is some(free) { y = max(y, free + slot.extent.above) }
    }

    for column in slot.first_column..=slot.last_column {
      free_from[column - left] = y + slot.extent.below + spacing
    }

    ys.push(y)
  }

  ys
}
