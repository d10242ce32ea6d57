// Gives each track a height on the page, near the tracks that it's joined to but clear of all.
import ./network { Network }
import ./tracks { Tracks }

// How far something reaches from its own y, in pixels.
pub data Extent { above: Int = 0, below: Int = 0 }

pub fn Extent.cover(edit self, other: Extent) {
  @above = max(@above, other.above)
  @below = max(@below, other.below)
}

pub data Rows {
  of_track: List<Int>,
  // The top and the bottom of each group. The highest top is at 0.
  of_group: List<(Int, Int)>,
}

// There's room at the top of a band for its owner's name, whose baseline is this far down. Below
// that there's room for a split or rejoin tag, which stands out above its card.
pub const owner_baseline = 19
const tag_room = 13
const band_padding = Extent { above: owner_baseline + tag_room, below: 12 }

const spacing = 14
const rounds = 120

data Pull { toward: Int, strands: Int }

// `order` has the tracks from top to bottom, and `extents` has the room that each one needs.
//
// Each group is settled by itself, and then moves as one piece. If outside links could stretch a
// band, it would push its neighbors away, whose links would stretch it further, without end.
pub fn place(merged: Network, laid: Tracks, order: [Int], extents: [Extent]) -> Rows {
  pulls = find_pulls(merged, laid)
  groups = order.group_by(track => laid.all[track].group)
  var ys = List.filled(laid.all.size, 0), of_group = List.filled(laid.groups.size, (0, 0))
  for group, members in groups {
    if members.size > 1 { settle_group(edit ys, members, laid, pulls, extents) }
    of_group[group] =
      bounds(members, ys, extents, if group < laid.band_count { band_padding } else { Extent {} })
  }

  for _ in 0..rounds {
    // A group's own y is its top.
    tops = stack(groups.map((group, members) => {
      (top, bottom) = of_group[group]
      Slot {
        first_column: laid.groups[group].first_column,
        last_column: laid.groups[group].last_column,
        extent: Extent { below: bottom - top },
        wanted: top + drift(members, pulls, ys, other => laid.all[other].group != group),
      }
    }))

    for at, group in groups.keys() {
      (top, bottom) = of_group[group]
      shift = tops[at] - top
      of_group[group] = (top + shift, bottom + shift)
      for track in laid.groups[group].tracks { ys[track] += shift }
    }
  }

  Rows { of_track: ys, of_group }
}

fn settle_group(
  edit ys: [Int],
  members: [Int],
  laid: Tracks,
  pulls: [List<Pull>],
  extents: [Extent],
) {
  for _ in 0..rounds {
    slots = members.map(number => {
      track = laid.all[number]
      Slot {
        first_column: track.first_column,
        last_column: track.last_column,
        extent: extents[number],
        wanted: ys[number]
          + drift([number], pulls, ys, other => laid.all[other].group == track.group),
      }
    })

    for at, y in stack(slots) { ys[members[at]] = y }
  }
}

fn find_pulls(merged: Network, laid: Tracks) -> List<List<Pull>> {
  var pulls = List.filled(laid.all.size, List<Pull>())
  for link, via in laid.of_link {
    strands = merged.links[link].routes.size
    for at in 1..via.size {
      if via[at - 1] == via[at] { continue }
      pulls[via[at - 1]].push(Pull { toward: via[at], strands })
      pulls[via[at]].push(Pull { toward: via[at - 1], strands })
    }
  }

  pulls
}

// How far some tracks would move together. It's only half of the way to their neighbors, since
// those are moving too.
fn drift(members: [Int], pulls: [List<Pull>], ys: [Int], is_felt: fn(Int) -> Bool) -> Int {
  var total = 0, total_weight = 0
  for track in members {
    for pull in pulls[track] {
      if not is_felt(pull.toward) { continue }
      total += pull.strands * (ys[pull.toward] - ys[track])
      total_weight += pull.strands
    }
  }

  if total_weight == 0 { 0 } else { (total + total_weight).floor_div(2 * total_weight) }
}

fn bounds(members: [Int], ys: [Int], extents: [Extent], padding: Extent) -> (Int, Int) {
  top = members.map(track => ys[track] - extents[track].above).min()
    else panic("a group has a track")
  bottom =
    members.map(track => ys[track] + extents[track].below).max() else panic("a group has a track")
  (top - padding.above, bottom + padding.below)
}

data Slot { first_column: Int, last_column: Int, extent: Extent, wanted: Int }

// Returns a y for each slot, near the one that it wants, and below the earlier slots in its
// columns. Together they reach from 0 down to the least height that their order allows.
fn stack(slots: [Slot]) -> List<Int> {
  highest = push_down(slots.map(slot => Slot { ..slot, wanted: slot.extent.above }))
  height = List.filled_by(slots.size, at => highest[at] + slots[at].extent.below).max() else 0
  lowest = push_up(slots.map(slot => Slot { ..slot, wanted: height - slot.extent.below }))

  // All four of these keep the slots apart, and so do their averages, minimums and maximums.
  lowered = push_down(slots)
  raised = push_up(slots)
  List.filled_by(
    slots.size,
    at => (lowered[at] + raised[at]).floor_div(2).clamp(highest[at], lowest[at]),
  )
}

fn push_up(slots: [Slot]) -> List<Int> {
  upside_down = slots.reversed().map(slot => Slot {
    ..slot,
    extent: Extent { above: slot.extent.below, below: slot.extent.above },
    wanted: -slot.wanted,
  })

  push_down(upside_down).reversed().map(y => -y)
}

fn push_down(slots: [Slot]) -> List<Int> {
  left = slots.map(slot => slot.first_column).min() else return []
  right = slots.map(slot => slot.last_column).max() else return []
  var free_from = List<Int?>.filled(right - left + 1, none), ys = List<Int>()
  for slot in slots {
    var y = slot.wanted
    for column in slot.first_column..=slot.last_column {
      if free_from[column - left] is some(free) { y = max(y, free + slot.extent.above) }
    }

    for column in slot.first_column..=slot.last_column {
      free_from[column - left] = y + slot.extent.below + spacing
    }

    ys.push(y)
  }

  ys
}
